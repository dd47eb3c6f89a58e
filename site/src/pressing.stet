// What a mouse, a pen or a finger does to the pegs. A press that stays on its peg is a pick, and
// one that leaves it is a drag.
import page
import extra/sortable/dragging
import ./drawing
import ./news
import ./pegs { Peg }
import ./rules/column { Lane }
import ./studio

// A gate that's being dragged out from one peg, and the lane that its loose end is over.
pub data Stretch { anchor: Peg, loose_end: Lane? }

type Press = on_peg(peg: Peg, start: PointerEvent) | dragging(Stretch)

// This is none once the press has picked its peg, dropped its gate or been cancelled.
var press: Press? = none

pub live stretch: Stretch? = if @press is some(:dragging(dragged)) { dragged } else { none }

// This follows one pointer for the whole board. It lifts when a mouse has moved a few pixels or a
// finger has rested, and reports each move from then on.
live tracker =
  dragging.drag<Peg>(on.lift: follow(), on.follow: follow(), on.drop: drop(), on.cancel: cancel())

// The column that's being dragged in, or in which a finger has rested long enough to drag.
pub live active_column: Int? = match @press {
  some(:dragging(dragged)) => dragged.anchor.column
  some(:on_peg(peg, _)) if @tracker.is_lifted => peg.column
  else => none
}

// The tracker refuses any button but the main one, and any pointer while another is down. So the
// one that presses first has the pegs to itself.
pub fn begin(peg: Peg, event: PointerEvent) {
  if @tracker.begin(peg, event.handle) { @press = :on_peg(peg, event) }
}

pub fn cancel() {
  @press = none
  pegs.cancel()
}

// A press makes no sense on a board that has since changed.
task end_on_change {
  restart on studio.song

  @press = none
}

// A click that comes while the first pointer is still down belongs to another.
pub fn click(peg: Peg) {
  if not @tracker.is_pressed { finish_pick(peg) }
}

// A browser may send no click after a touch that lasts longer than this.
const quick_tap_ms = 250.0

// A slow touch picks as it lifts. Any other press waits for its click.
pub fn release(peg: Peg, event: PointerEvent) {
  some(:on_peg(_, start)) = @press else return
  is_slow = event.time_stamp - start.time_stamp > quick_tap_ms
  if event.id == start.id and (event.touch or event.pen) and is_slow { finish_pick(peg) }
}

// This ends the press, so it picks only once, even if a slow touch gets a click after all.
fn finish_pick(peg: Peg) {
  some(:on_peg(pressed, _)) = @press else return
  is_same_peg = pressed == peg
  @press = none
  if is_same_peg { pegs.pick(peg) }
}

// The loose end follows the pointer's height alone, so a drag needn't be straight.
fn follow() {
  if @press is some(:on_peg(peg, _)) and not is_over(peg, @tracker.pointer) { begin_drag(peg) }
  anchor = @stretch?.anchor else return
  box = page.rect("#pegs-{anchor.column + 1}") else return
  loose_end = drawing.lane_at(100.0 * (@tracker.pointer.y - box.y) / box.height, studio.lanes)
  @press = :dragging(Stretch { anchor, loose_end })
}

fn is_over(peg: Peg, point: dragging.Point) -> Bool {
  box = page.rect("#{peg.element_id()}") else return false
  box.x <= point.x <= box.x + box.width and box.y <= point.y <= box.y + box.height
}

// Dragging from a free peg starts a new gate, and dragging a gate's end moves that end.
fn begin_drag(peg: Peg) {
  pegs.cancel()
  news.expire(:drag)
  gate = studio.layout.gate_at(peg.column, peg.lane)
  lane = gate?.other_end(peg.lane) else peg.lane
  @press = :dragging(Stretch { anchor: Peg { ..peg, lane }, loose_end: peg.lane })
}

fn drop() {
  finished = copy @stretch else return
  @press = none
  if finished.loose_end is some(lane) { pegs.join(finished.anchor, lane) }
}

// A finger that moves at once is scrolling the page, but one that has rested is dragging.
pub fn prevent_scrolling(event: BasicEvent) {
  if @tracker.is_lifted { event.prevent_default() }
}

// A touch that has already done its work needs no click, which might land on something that has
// since moved under the finger.
pub fn prevent_spare_click(event: BasicEvent) {
  if @press is not some(:on_peg(_, _)) { event.prevent_default() }
}
