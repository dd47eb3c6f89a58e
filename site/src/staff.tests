import test_tabs { BrowserTab, css, open_tab }

with test_tabs

fn percent(tab: BrowserTab, target: Str, name: Str) -> Int {
  text = tab.attribute(css(target), name) else panic("{target} has no {name}")
  number = text.replace("%", "").to_float() else panic("{text} isn't a percentage")
  number.round().to_int_clamped(0, 100)
}

// The third column turns 4 1 6 2 5 3 8 7 into 1 4 2 6 3 5 7 8, and the fourth swaps the 6 and
// the 5.
test "a staff shows its bar's pitches, its refrain and its swaps" {
  tab = open_tab("/")
  notes = List.filled_by(8, beat => "#staff-4 circle:nth-of-type({beat + 1})")
  expect notes.map(note => percent(tab, note, "cy")) == [72, 46, 63, 38, 55, 29, 21, 12]
  expect notes.map(note => tab.count(css("{note}.refrain"))) == [1, 1, 1, 0, 1, 0, 1, 1]
  expect percent(tab, "#staff-4 .click", "x") == percent(tab, notes[3], "cx")
  expect tab.count(css("#staff-3 .click")) == 4 and tab.count(css("#staff-3 .refrain")) == 0
  expect tab.count(css("#staff-0 .click, #staff-0 .refrain")) == 0
}
