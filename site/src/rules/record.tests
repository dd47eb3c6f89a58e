fn record(text: Str) -> Record {
  Record.read(text, 4) else panic("this one sorts four pieces")
}

// These are named for their gates and columns.
const five_in_three = "dcba.abcd.acbd.bc"
const five_in_four = "dcba.ab.cd.acbd.bc"
const six_in_three = "dcba.abcd.acbd.adbc"

fn wins(text: Str, holder: Str) -> List<Measure> {
  Measure.all.filter(measure => record(text).beats(record(holder), measure))
}

test "each record goes by its own count first, and by the other in a tie" {
  expect wins(five_in_four, six_in_three) == [:gates]
  expect wins(six_in_three, five_in_four) == [:columns]
  expect wins(five_in_three, each(five_in_four, six_in_three)) == [:gates, :columns]
}

expect wins(each(five_in_four, six_in_three, "abcd.acbd.abcd.bc"), five_in_three) == []
expect record(five_in_four).beats(none, each(Measure.gates, Measure.columns))

// The last of these sorts its own tune, but not every tune.
expect Record.read(each("", "dcba.abcd.acbd.b", "ba.ab", "dcba.abcd.acbd"), 4) is none
