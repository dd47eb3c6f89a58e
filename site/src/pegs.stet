// Placing and removing gates. Each column has a peg on every lane, and a gate joins two of them.
import ./news
import ./player
import ./rules/advice
import ./rules/column { Lane, gate_between }
import ./rules/layout { Layout }
import ./rules/mirror { Twin }
import ./studio

pub data Peg { column: Int, lane: Lane }

// Whether a gate is placed and removed together with its twin.
pub var is_mirroring = false

// The first end of a gate that's being placed.
pub var picked: Peg? = none

// The peg that a pointer has pressed, and hasn't yet left or let go of.
pub var held: Peg? = none

// A gate that's being dragged out from one peg, and the lane that its loose end is over.
pub data Stretch { anchor: Peg, loose_end: Lane? }

pub var stretch: Stretch? = none

// A half-placed gate makes no sense on a board that has since changed.
task forget_on_change {
  restart on studio.song

  cancel()
}

pub fn set_mirroring(is_on: Bool) { @is_mirroring = is_on }

pub fn cancel() {
  @picked = none
  @held = none
  @stretch = none
  news.expire(:cancel)
}

pub fn hold(peg: Peg) { @held = peg }

// A press that has stayed on its peg picks it, and only once.
pub fn let_go(peg: Peg) {
  if @held.take() == peg { press(peg) }
}

pub fn press(peg: Peg) {
  news.expire(:pick)
  match @picked {
    some(first) if first == peg => @picked = none
    some(first) if first.column == peg.column => join(first, peg.lane)
    else => if is_taken(peg) { remove_gate(peg) } else { @picked = peg }
  }
}

pub fn is_taken(peg: Peg) -> Bool { studio.layout.gate_at(peg.column, peg.lane) is not none }

// Dragging from a free peg starts a new gate, and dragging a gate's end moves that end.
pub fn begin_stretch(peg: Peg) {
  cancel()
  news.expire(:drag)
  gate = studio.layout.gate_at(peg.column, peg.lane)
  lane = gate?.other_end(peg.lane) else peg.lane
  @stretch = Stretch { anchor: Peg { ..peg, lane }, loose_end: peg.lane }
}

pub fn stretch_to(lane: Lane?) {
  if edit @stretch is some(stretch) { stretch.loose_end = lane }
}

pub fn finish_stretch() {
  finished = @stretch.take() else return
  if finished.loose_end is some(lane) { join(finished.anchor, lane) }
}

// Joins the anchor to a lane, in place of any gate that the anchor had.
fn join(anchor: Peg, lane: Lane) {
  gate = gate_between(anchor.lane, lane) else return
  if studio.layout.gate_at(anchor.column, lane) == gate { return }

  var layout = copy studio.layout
  placed: Twin? = if @is_mirroring and not is_taken(anchor) {
    mirror.place(edit layout, anchor.column, gate)
  } else {
    layout.remove_gate(anchor.column, anchor.lane)
    if layout.place(anchor.column, gate) { :untouched } else { none }
  }

  if placed is some(twin) {
    finish_edit(layout, anchor.column, twin)
    player.ring(:click(gate.low))
  } else {
    news.tell_refusal(:lane_taken(lane))
  }
}

pub fn add_suggested_gate() {
  cancel()
  placement = advice.suggest(studio.layout) else {
    news.tell_refusal(:board_full)
    return
  }

  var layout = copy studio.layout
  if not layout.place(placement.column, placement.gate) { panic("a suggested gate has room") }
  studio.set_layout(layout)
  player.ring(:click(placement.gate.low))
  news.tell_suggestion(placement)
}

fn remove_gate(peg: Peg) {
  var layout = copy studio.layout
  twin: Twin = if @is_mirroring {
    mirror.remove(edit layout, peg.column, peg.lane)
  } else {
    layout.remove_gate(peg.column, peg.lane)
    :untouched
  }

  finish_edit(layout, peg.column, twin)
}

// A gate and its twin reach the song together, so there's one step of Undo and one try at a record.
fn finish_edit(layout: Layout, column: Int, twin: Twin) {
  studio.edit_layout(layout)
  news.tell_twin(twin, column)
}
