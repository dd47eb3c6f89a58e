// A song as a short text, for a link or for the browser's storage.
//
// "cdab.abcd.acbd.bc" is the tune 3 4 1 2 and then three columns. A letter stands for a piece or a
// lane, counting from "a", and a gate is two letters. Each column begins with a dot.
import ./column { Gate, Lane, gate_between }
import ./layout { LaneCount, Layout }
import ./song { Song }

const letters = "abcdefghijkl"

pub fn write(song: Song) -> Text {
  var text = song.tune.map(piece => letter(piece - 1)).join("")
  for column in song.layout.columns {
    text.add(".")
    for gate in column.gates { text.add(letter(gate.low) + letter(gate.high)) }
  }

  text
}

// Returns none if the text is damaged, or describes a song that breaks the rules.
pub fn read(text: Str) -> Song? {
  parts = text.split('.').list()
  var tune = List<Int>()
  for byte in parts[0].bytes { tune.push((try number_of(byte)) + 1) }

  var layout = Layout(try LaneCount.of(tune.size))
  for at, gates in parts[1..] {
    if layout.is_full() { return none }
    layout.insert_column(at)
    for pair in gates.bytes.chunks(2) {
      if not layout.place(at, try read_gate(pair)) { return none }
    }
  }

  Song.of(tune, layout)
}

fn read_gate(pair: [u8]) -> Gate? {
  [a, b] = pair else return none
  gate_between(try number_of(a), try number_of(b))
}

fn letter(number: Int) -> Text { letters[number..number + 1] }

fn number_of(byte: u8) -> Lane? { Lane.of(try letters.find(byte)) }
