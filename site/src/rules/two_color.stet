// Tunes of only deep green and white glass, and the proof that they stand for all the others.
//
// Suppose that some tune comes out with a piece just below a deeper one. Bleach that piece and all
// the paler ones white, and stain the rest green. No gate acts differently in a way that shows, so
// this two-color tune comes out with white below green. This is known as the zero-one principle.
import ./column { Column, Gate, through_gate, through_gates }
import ./layout { LaneCount, rises, through_columns }

// The pieces for n lanes run from 1 to n, so the white one is n.
pub const green = 1

pub fn count(lanes: LaneCount) -> Int {
  claim result == 2.power(lanes)

  2.pow(lanes)
}

// The tunes are numbered from 0. Each binary digit of the number, lowest first, colors one lane.
pub fn tune(lanes: LaneCount, number: Int) -> List<Int> {
  claim result == numbered(number, lanes, lanes)

  var pieces = List<Int>(), digits = number
  for lane in 0..lanes {
    invariant pieces + numbered(digits, lanes - lane, lanes) == numbered(number, lanes, lanes)

    pieces.push(if digits % 2 == 0 { green } else { lanes })
    digits /= 2
  }

  pieces
}

pub spec fn numbered(number: Int, size: Int, white: Int) -> [Int] {
  decreases size
  claim result.size == max(size, 0)
  claim every piece in result { piece == green or piece == white }

  if size <= 0 { return [] }
  [if number % 2 == 0 { green } else { white }] + numbered(number / 2, size - 1, white)
}

pub spec fn sorts_two_colors(columns: [Column], lanes: Int) -> Bool {
  every number in 0..2.power(lanes) {
    rises(through_columns(numbered(number, lanes, lanes), columns))
  }
}

// Columns that sort every two-color tune sort any tune at all.
pub proof fn two_colors_suffice(columns: [Column], pieces: [Int]) {
  require pieces.size > green, sorts_two_colors(columns, pieces.size)
  claim rises(through_columns(pieces, columns))

  spec last_bar = through_columns(pieces, columns)
  prove every lane in 1..last_bar.size { last_bar[lane - 1] <= last_bar[lane] } by {
    bleached_tune_has_a_number(pieces, last_bar[lane - 1], pieces.size)
    columns_ignore_bleach(columns, pieces, last_bar[lane - 1], pieces.size)

    // The lower lane is white once it's bleached, so the lane above has to be white too.
    prove rises(bleached(last_bar, last_bar[lane - 1], pieces.size))
  }
}

// The pieces from `cut` up turn white, and the rest turn green.
pub spec fn bleached(bar: [Int], cut: Int, white: Int) -> [Int] {
  bar.map(piece => if piece >= cut { white } else { green })
}

pub spec fn number_when_bleached(bar: [Int], cut: Int) -> Int {
  claim 0 <= result < 2.power(bar.size)

  first = bar.first() else return 0
  (if first >= cut { 1 } else { 0 }) + 2 * number_when_bleached(bar[1..], cut)
}

pub proof fn bleached_tune_has_a_number(bar: [Int], cut: Int, white: Int) {
  claim numbered(number_when_bleached(bar, cut), bar.size, white) == bleached(bar, cut, white)

  if bar.size > 0 { bleached_tune_has_a_number(bar[1..], cut, white) }
}

// It makes no difference whether the glass is bleached before the columns or after them.
pub proof fn columns_ignore_bleach(columns: [Column], bar: [Int], cut: Int, white: Int) {
  require white >= green
  claim through_columns(bleached(bar, cut, white), columns)
    == bleached(through_columns(bar, columns), cut, white)

  if columns.last() is some(last) {
    columns_ignore_bleach(columns[..columns.size - 1], bar, cut, white)
    gates_ignore_bleach(last.gates, through_columns(bar, columns[..columns.size - 1]), cut, white)
  }
}

proof fn gates_ignore_bleach(gates: [Gate], bar: [Int], cut: Int, white: Int) {
  require white >= green
  claim through_gates(bleached(bar, cut, white), gates)
    == bleached(through_gates(bar, gates), cut, white)

  if gates.last() is some(last) {
    gates_ignore_bleach(gates[..gates.size - 1], bar, cut, white)
  }
}
