import test_tabs { css, open_tab, wait }
import ./sound/speaker { Speaker }
import ./visitor { SilentSpeaker, bar, choose_layout, finding, gates, heard, peg, pick }

with test_tabs, Speaker = SilentSpeaker {}

test "each ready-made layout sorts every tune, and leaves the tune as it was" {
  tab = open_tab("/")
  for (title, gate_count) in [
    ("Slow tide", "28"), ("Meeting currents", "19"), ("Ripples", "28"), ("Worn smooth", "19"),
  ] {
    choose_layout(tab, title)
    expect finding(tab).starts_with("It sorts every tune")
    expect tab.texts(css(".tally dd"))[0] == gate_count and bar(tab, 0) == "8 7 5 3 6 1 4 2"
  }
}

test "bare sand has only the tune and the spare column" {
  tab = open_tab("/")
  choose_layout(tab, "Bare sand")
  expect tab.count(css(".gate")) == 0 and bar(tab, 1) == ""
  expect finding(tab).contains("247 of the 256")
  pick(tab, ["A1", "H1"])
  expect bar(tab, 1) == "2 7 5 3 6 1 4 8"
}

test "a storm always leaves something to mend" {
  tab = open_tab("/")
  for gates_left in ["17", "15", "11", "8", "4", "2", "0"] {
    choose_layout(tab, "After the storm")
    expect finding(tab).starts_with("The sea can defeat it")
    expect tab.texts(css(".tally dd"))[0] == gates_left
    if tab.is_enabled("Fewer pieces") { tab.click("Fewer pieces") }
  }
}
