// Placing and removing gates. Each column has a peg on every lane, and a gate joins two of them.
import ./drawing { gate_name, lane_name }
import ./player
import ./rules/advice { Placement }
import ./rules/column { Lane, gate_between }
import ./rules/layout { Layout }
import ./rules/mirror { Twin }
import ./rules/song { Song }
import ./studio

pub data Peg { column: Int, lane: Lane }

// Whether a gate is placed and removed together with its twin.
pub var is_mirroring = false

// The first end of a gate that's being placed.
pub var picked: Peg? = none

// The peg that a pointer has pressed, and hasn't yet left or let go of.
pub var held: Peg? = none

// A gate that's being dragged out from one peg, and the lane that its loose end is over.
pub data Stretch { anchor: Peg, loose_end: Lane? }

pub var stretch: Stretch? = none

// Why the last attempt to place a gate didn't work.
pub var refusal: Text? = none

// A suggested gate is pointed out until the song changes again, or a peg is pressed.
data Suggestion { placement: Placement, song: Song }

var suggestion: Suggestion? = none

pub live suggested = if @suggestion?.song == studio.song { @suggestion?.placement } else { none }

// What Mirror has just done about a twin, and the song that this left.
data Mirrored { twin: Twin, column: Int, song: Song }

var mirrored: Mirrored? = none

pub live hint = describe_next_step()
pub live is_warning = @refusal is not none or @mirrored?.twin is some(:blocked(_, _))

fn describe_next_step() -> Text {
  if @refusal is some(refusal) { return refusal }
  if @stretch is not none { return "Let go on a free peg in this column." }
  if @picked is some(peg) {
    return "Now pick another peg in column {peg.column + 1}, to join it to lane {lane_name(peg.lane)}."
  }

  if @mirrored is some(last) and describe_twin(last) is some(news) { return news }
  if @suggested is some(added) {
    (low, high) = (lane_name(added.gate.low), lane_name(added.gate.high))
    return "Added a gate between lanes {low} and {high}, in column {added.column + 1}."
  }

  "Pick two pegs in one column, or drag between them, to place a gate. "
    + "Pick a gate’s end to remove it."
}

fn describe_twin(last: Mirrored) -> Text? {
  place = "column {last.column + 1}"
  match last.twin {
    :untouched => none
    :placed(twin) => "Also placed its twin, {gate_name(twin)}, in {place}."
    :removed(twin) => "Also removed its twin, {gate_name(twin)}, from {place}."
    :blocked(twin, taken) => "Placed without its twin, {gate_name(twin)}, since lane {lane_name(taken)} already has a gate in {place}."
  }
}

// A half-placed gate makes no sense on a board that has since changed.
task forget_on_change {
  restart on studio.song

  cancel()
  if @mirrored?.song != studio.song { @mirrored = none }
}

pub fn set_mirroring(is_on: Bool) { @is_mirroring = is_on }

pub fn cancel() {
  @picked = none
  @held = none
  @stretch = none
  @refusal = none
}

pub fn hold(peg: Peg) { @held = peg }

// A press that has stayed on its peg picks it, and only once.
pub fn let_go(peg: Peg) {
  if @held.take() == peg { press(peg) }
}

pub fn press(peg: Peg) {
  @refusal = none
  @suggestion = none
  @mirrored = none
  match @picked {
    some(first) if first == peg => @picked = none
    some(first) if first.column == peg.column => join(first, peg.lane)
    else => if is_taken(peg) { remove_gate(peg) } else { @picked = peg }
  }
}

pub fn is_taken(peg: Peg) -> Bool { studio.layout.gate_at(peg.column, peg.lane) is not none }

// Dragging from a free peg starts a new gate, and dragging a gate's end moves that end.
pub fn begin_stretch(peg: Peg) {
  cancel()
  @mirrored = none
  gate = studio.layout.gate_at(peg.column, peg.lane)
  lane = gate?.other_end(peg.lane) else peg.lane
  @stretch = Stretch { anchor: Peg { ..peg, lane }, loose_end: peg.lane }
}

pub fn stretch_to(lane: Lane?) {
  if edit @stretch is some(stretch) { stretch.loose_end = lane }
}

pub fn finish_stretch() {
  finished = @stretch.take() else return
  if finished.loose_end is some(lane) { join(finished.anchor, lane) }
}

// Joins the anchor to a lane, in place of any gate that the anchor had.
fn join(anchor: Peg, lane: Lane) {
  gate = gate_between(anchor.lane, lane) else return
  if studio.layout.gate_at(anchor.column, lane) == gate { return }

  var layout = copy studio.layout
  placed: Twin? = if @is_mirroring and not is_taken(anchor) {
    mirror.place(edit layout, anchor.column, gate)
  } else {
    layout.remove_gate(anchor.column, anchor.lane)
    if layout.place(anchor.column, gate) { :untouched } else { none }
  }

  if placed is some(twin) {
    finish_edit(layout, anchor.column, twin)
    player.ring(:click(gate.low))
  } else {
    @refusal = "Lane {lane_name(lane)} already has a gate in this column, and may only use one."
  }
}

pub fn add_suggested_gate() {
  cancel()
  placement = advice.suggest(studio.layout) else {
    @refusal = "The board is full, and no free peg would help. Remove a column to make room."
    return
  }

  var layout = copy studio.layout
  if not layout.place(placement.column, placement.gate) { panic("a suggested gate has room") }
  studio.set_layout(layout)
  player.ring(:click(placement.gate.low))
  @suggestion = Suggestion { placement, song: studio.song }
}

fn remove_gate(peg: Peg) {
  var layout = copy studio.layout
  twin: Twin = if @is_mirroring {
    mirror.remove(edit layout, peg.column, peg.lane)
  } else {
    layout.remove_gate(peg.column, peg.lane)
    :untouched
  }

  finish_edit(layout, peg.column, twin)
}

// A gate and its twin reach the song together, so there's one step of Undo and one try at a record.
fn finish_edit(layout: Layout, column: Int, twin: Twin) {
  studio.edit_layout(layout)
  @mirrored = Mirrored { twin, column, song: studio.song }
}
