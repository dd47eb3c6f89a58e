// Placing and removing gates. Each column has a peg on every lane, and a gate joins two of them.
import ./drawing { lane_name }
import ./news
import ./player
import ./rules/column { Lane, gate_between }
import ./rules/layout { Layout }
import ./rules/mirror { Twin }
import ./studio

pub data Peg { column: Int, lane: Lane }

pub fn Peg.element_id(self) -> HtmlName { "peg-{lane_name(@lane)}{@column + 1}" }

// Whether a gate is placed and removed together with its twin.
pub var is_mirroring = false

// The first end of a gate that's being placed.
pub var picked: Peg? = none

// A half-placed gate makes no sense on a board that has since changed.
task unpick_on_change {
  restart on studio.song

  @picked = none
}

pub fn set_mirroring(is_on: Bool) { @is_mirroring = is_on }

// Drops a half-placed gate.
pub fn cancel() {
  @picked = none
  news.expire(:cancel)
}

// Picking a free peg begins or finishes a gate, and picking a gate's end removes it.
pub fn pick(peg: Peg) {
  news.expire(:pick)
  match @picked {
    some(first) if first == peg => @picked = none
    some(first) if first.column == peg.column => join(first, peg.lane)
    else => if is_taken(peg) { remove_gate(peg) } else { @picked = peg }
  }
}

pub fn is_taken(peg: Peg) -> Bool { studio.layout.gate_at(peg.column, peg.lane) is not none }

// Joins the anchor to a lane, in place of any gate that the anchor had.
pub fn join(anchor: Peg, lane: Lane) {
  gate = gate_between(anchor.lane, lane) else return
  if studio.layout.gate_at(anchor.column, lane) == gate { return }

  var layout = copy studio.layout
  placed: Twin? = if @is_mirroring and not is_taken(anchor) {
    mirror.place(edit layout, anchor.column, gate)
  } else {
    layout.remove_gate(anchor.column, anchor.lane)
    if layout.place(anchor.column, gate) { :untouched } else { none }
  }

  if placed is some(twin) {
    finish_edit(layout, anchor.column, twin)
    player.ring(:click(gate.low))
  } else {
    news.tell_refusal(:lane_taken(lane))
  }
}

fn remove_gate(peg: Peg) {
  var layout = copy studio.layout
  twin: Twin = if @is_mirroring {
    mirror.remove(edit layout, peg.column, peg.lane)
  } else {
    layout.remove_gate(peg.column, peg.lane)
    :untouched
  }

  finish_edit(layout, peg.column, twin)
}

// A gate and its twin reach the song together, so there's one step of Undo and one try at a record.
fn finish_edit(layout: Layout, column: Int, twin: Twin) {
  studio.edit_layout(layout)
  news.tell_twin(twin, column)
}
