// Helpers that the page tests share.
import test_tabs { BrowserTab, css }

// The pieces of a bar, from the bottom lane up.
pub fn bar(tab: BrowserTab, at: Int) -> Text {
  pieces = tab.texts(css("#bar-{at} .glass"))
  is_top_down = tab.count(css("#bar-{at}.rack")) == 1
  (if is_top_down { pieces.reversed() } else { pieces }).join(" ")
}

// The lanes of each gate that's drawn in a column, from the bottom up.
pub fn gates(tab: BrowserTab, column: Int, kind: Str = ".gate") -> Text {
  count = tab.count(css("#column-{column} .gate"))
  var found = List<Text>()
  for place in 1..=count {
    target = css("#column-{column} {kind}:nth-child({place} of .gate)")
    if tab.count(target) == 1 { found.push(tab.attribute(target, "data-lanes") else "?") }
  }

  found.sorted().join(" ")
}

// A peg is named by its lane and its column, as in "F6".
pub fn peg(name: Str) -> Text { css("#peg-{name}") }

// This uses the keyboard, since a mouse on a peg needs Chromium, which takes seconds to start.
pub fn pick(tab: BrowserTab, names: [Str]) {
  for name in names { tab.press_in(peg(name), "enter") }
}

pub fn hint(tab: BrowserTab) -> Text { tab.texts(css(".hint")).join("") }
