import test_tabs { BrowserTab, css, open_tab, wait }
import ./visitor { SilentSpeaker, heard, open_and_mend, pick }

with test_tabs, Speaker = SilentSpeaker {}

// This has the tune 3 1 2, and the gates AC and then AB and then BC.
fn open_three_lanes() -> BrowserTab {
  tab = open_tab("/")
  for _ in 0..5 { tab.click("Fewer pieces") }
  tab
}

test "the song plays each bar in turn, and then stops" {
  tab = open_three_lanes()
  expect heard() == ""
  tab.click("Play my tune")
  wait(10s)
  expect heard() == "3 1 2 2 x (1) 3 1 x 2 (3) (1) (2) (3) resolution"
  expect tab.is_visible("Play my tune") and tab.count(css(".ringing")) == 0
}

test "the tempo sets the beat, and the piece that's sounding lights up" {
  tab = open_three_lanes()
  tab.type("Tempo", "60")
  tab.type("Scale", "Shanty")
  tab.click("Play my tune")
  wait(750ms)
  expect heard() == "3 1" and tab.texts(css("#bar-0 .ringing")) == ["1"]
  wait(1500ms)
  expect heard() == "3 1 2 2 x" and tab.texts(css(".glass.ringing")) == ["2"]
  expect tab.count(css("#staff-1 circle:first-of-type.ringing")) == 1
  expect Speaker.play.calls.all(call => call.args.scale == :dorian)
}

test "Stop ends the song, and Play starts it again from the top" {
  tab = open_three_lanes()
  tab.click("Play my tune")
  wait(300ms)
  tab.click("Stop")
  wait(5s)
  tab.click("Play my tune")
  wait(300ms)
  expect heard() == "3 1 3 1"
}

test "a muted song is silent, but still moves" {
  tab = open_three_lanes()
  tab.click("Mute")
  tab.click("Play my tune")
  wait(300ms)
  expect heard() == "" and tab.texts(css(".glass.ringing")) == ["1"]
}

test "Repeat goes round until it's turned off" {
  tab = open_three_lanes()
  tab.click("Repeat")
  tab.click("Play my tune")
  wait(7s)
  tab.click("Repeat")
  wait(20s)
  expect heard().split(' ').list().count(word => word == "resolution") == 2
}

test "a change to the gates is heard in the song that's playing" {
  tab = open_three_lanes()
  tab.click("Play my tune")
  pick(tab, ["A2"])
  wait(10s)
  expect heard() == "3 1 2 2 x (1) 3 (2) (1) (3) (2) (1) (3) clash"
}

test "the song ends quietly if the bar that's playing is taken away" {
  tab = open_tab("/")
  tab.click("Play my tune")
  wait(12s)
  for _ in 0..6 { tab.click("Fewer pieces") }
  wait(1s)
  expect tab.is_visible("Play my tune")
}

test "a new gate clicks, and a piece rings when it's touched" {
  tab = open_and_mend()
  tab.click(css("#bar-1 li:first-child .glass"))
  expect heard() == "x 5"
}

test "notes fall due exactly a beat apart, with a rest between the bars" {
  tab = open_three_lanes()
  tab.type("Tempo", "120")
  tab.click("Play my tune")
  wait(1400ms)
  start = Speaker.play.calls[0].args.due
  times = Speaker.play.calls.map(call => ((call.args.due - start) * 1000.0).round())
  expect times == [0.0, 250.0, 500.0, 1000.0, 1250.0]
}

test "a bar waits for its turn, and arrives during the rest before it" {
  tab = open_three_lanes()
  tab.type("Tempo", "60")
  tab.click("Play my tune")
  wait(1250ms)
  expect tab.count(css(".sounding #bar-0, .waiting #bar-1")) == 2
  wait(500ms)
  expect tab.count(css(".arriving #bar-1, .waiting #bar-2")) == 2
  wait(500ms)
  expect tab.count(css(".played #bar-0, .sounding #bar-1, .waiting #bar-2")) == 3
  tab.click("Stop")
  expect tab.count(css(".sounding, .waiting")) == 0
}
