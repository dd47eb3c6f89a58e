import test_tabs { BrowserTab, open_tab }
import ./sound/speaker { Speaker }
import ./visitor { SilentSpeaker, bar, is_stored, pick }

with test_tabs, Speaker = SilentSpeaker {}

// This is the first song, once the gate FG has mended it.
const mended = "hgecfadb.acbdegfh.aebfcgdh.abcdefgh.cedf.bedg.bcdefg"

fn open_and_mend() -> BrowserTab {
  tab = open_tab("/")
  pick(tab, ["F6", "G6"])
  expect is_stored(tab, mended)
  tab
}

test "changing a friend's song doesn't lose one's own" {
  open_and_mend().close()
  tab = open_tab("/#cdab.abcd")
  pick(tab, ["B2", "C2"])
  expect is_stored(tab, "cdab.abcd.bc") and is_stored(tab, mended)
}

test "a tab that was left open doesn't save over the work of another" {
  left_open = open_tab("/")
  open_and_mend().close()
  left_open.click("Shuffle")
  expect is_stored(left_open, mended)
}

test "going between links with Undo and Redo doesn't replace one's own song" {
  tab = open_and_mend()
  tab.visit("/#cdab.abcd")
  tab.visit("/#bac.ab")
  for button in each(["Undo"][..], ["Undo", "Undo", "Redo"][..]) { tab.click(button) }
  expect bar(tab, 0) == "3 4 1 2"
  expect is_stored(tab, mended) and bar(open_tab("/"), 0) == "8 7 5 3 6 1 4 2"
}
