// Placing and removing gates. Each column has a peg on every lane, and a gate joins two of them.
import ./drawing { lane_name }
import ./rules/column { Lane, gate_between }
import ./studio

pub data Peg { column: Int, lane: Lane }

// The first end of a gate that's being placed.
pub var picked: Peg? = none

// Why the last attempt to place a gate didn't work.
pub var refusal: Text? = none

pub live hint = describe_next_step()

fn describe_next_step() -> Text {
  if @refusal is some(refusal) { return refusal }
  peg = @picked
    else return "Pick two pegs in one column to place a gate. Pick a gate’s end to remove it."

  "Now pick another peg in column {peg.column + 1}, to join it to lane {lane_name(peg.lane)}."
}

// A half-placed gate makes no sense on a board that has since changed.
task forget_on_change {
  restart on studio.song

  cancel()
}

pub fn cancel() {
  @picked = none
  @refusal = none
}

pub fn press(peg: Peg) {
  @refusal = none
  match @picked {
    some(first) if first == peg => @picked = none
    some(first) if first.column == peg.column => join(first, peg.lane)
    else => if is_taken(peg) { remove_gate(peg) } else { @picked = peg }
  }
}

pub fn is_taken(peg: Peg) -> Bool { studio.song.layout.gate_at(peg.column, peg.lane) is not none }

fn join(first: Peg, lane: Lane) {
  gate = gate_between(first.lane, lane) else return
  var layout = copy studio.song.layout
  if layout.place(first.column, gate) {
    studio.set_layout(layout)
  } else {
    @refusal = "Lane {lane_name(lane)} already has a gate in this column, and may only use one."
  }
}

fn remove_gate(peg: Peg) {
  var layout = copy studio.song.layout
  layout.remove_gate(peg.column, peg.lane)
  studio.set_layout(layout)
}
