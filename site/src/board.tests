import test_tabs { BrowserTab, css, open_tab, wait }
import ./visitor { choose_layout, peg }

with test_tabs

fn middle(tab: BrowserTab, target: Str) -> F64 {
  box = tab.bounding_box(target)
  box.y + box.height / 2.0
}

fn is_level(a: F64, b: F64) -> Bool { (a - b).abs() < 1.5 }

test "a lane's name, pieces, pegs and gates are all drawn level, with lane A at the bottom" {
  tab = open_tab("/#cdab.bd")
  lane_b = middle(tab, css(".lane-names span", text: "B"))
  lane_d = middle(tab, css(".lane-names span", text: "D"))
  expect lane_b > lane_d + 60.0
  expect is_level(middle(tab, css("#bar-0 .glass", text: "4")), lane_b)
  expect is_level(middle(tab, css("#bar-1 .glass", text: "4")), lane_d)
  expect is_level(middle(tab, peg("B1")), lane_b)

  gate = tab.bounding_box(css(".gate"))
  expect is_level(gate.y, lane_d) and is_level(gate.y + gate.height, lane_b)
}

test "a gate stands clear of the free pegs that it passes" {
  tab = open_tab("/#dcba.ad")
  tab.resize(each(390, 1366), 768)
  gate = tab.bounding_box(css(".gate"))
  for name in ["B1", "C1"] {
    box = tab.bounding_box(peg(name))
    expect (box.x + box.width / 2.0 - gate.x).abs() >= 14.0
  }
}

test "a piece keeps its color from bar to bar, and its trail shows where it went" {
  tab = open_tab("/#cab.ac")
  for (piece, style) in [("1", "--pale: 0;"), ("2", "--pale: 0.5;"), ("3", "--pale: 1;")] {
    expect tab.attribute(css("#bar-0 .glass", text: piece), "style") == style
    expect tab.attribute(css("#bar-1 .glass", text: piece), "style") == style
  }

  white_trail = css("#column-1 .trails path:first-child")
  expect tab.attribute(white_trail, "style") == "--pale: 1;"
  expect tab.attribute(white_trail, "d") == "M 0 83.33 H 0 C 27 83.33 27 16.67 54 16.67 H 100"
  expect tab.attribute(css("#bar-1 li:last-child"), "style") == "--drop: 2;"
}

// A mark is 24 pixels wide, and as much is clipped off each end of its strip. In these tests it has
// to show whole, or not at all.
fn is_marked(tab: BrowserTab, edge: Str) -> Bool {
  (window, strip) = (tab.bounding_box(css("#stages")), tab.bounding_box(css(".edges")))
  mark = tab.bounding_box(css(".more.{edge}"))
  left = max(mark.x, max(window.x, strip.x + 24.0))
  right = min(mark.x + mark.width, min(window.x + window.width, strip.x + strip.width - 24.0))
  expect not 1.0 < right - left < 23.0
  right - left >= 23.0
}

// Scrolls the board sideways, and says whether its left and right edges are then marked.
fn marks_after(tab: BrowserTab, pixels: F64) -> (Bool, Bool) {
  tab.scroll_by(css("#stages"), pixels, 0.0)
  wait(1s)
  (is_marked(tab, "before"), is_marked(tab, "after"))
}

test "an edge of the board is marked just when there's more beyond it" {
  set_time_limit(120s)
  tab = open_tab("/#lkjihgfedcba")
  tab.resize(1366, 768)
  expect marks_after(tab, 0.0) == (false, false)
  choose_layout(tab, "Worn smooth")
  expect marks_after(tab, 0.0) == (false, true)
  expect marks_after(tab, 40.0) == (true, true)
  expect marks_after(tab, 1000.0) == (true, false)
  tab.click("Undo")
  expect marks_after(tab, 0.0) == (false, false)
}

test "a full board on a phone is marked until its very end" {
  set_time_limit(120s)
  tab = open_tab("/#dcba{".acbd.ad".repeat(12)}")
  tab.resize(390, 800)
  expect marks_after(tab, 0.0) == (false, true)
  expect marks_after(tab, 5000.0) == (true, false)
  expect marks_after(tab, -30.0) == (true, true)
}
