// The pegs of one column, as buttons. The Tab key stops at one peg of the whole board, and the
// arrow keys reach the others.
import page
import extra/sortable/dragging
import ./drawing { lane_name }
import ./pegs { Peg }
import ./player
import ./studio

var last_focused = Peg { column: 0, lane: 0 }

live tab_stop = nearest_peg(@last_focused.column, @last_focused.lane)

fn nearest_peg(column: Int, lane: Int) -> Peg {
  Peg { column: column.clamp(0, studio.open_columns - 1), lane: lane.clamp(0, studio.lanes - 1) }
}

// Rings the piece that arrives at the keyboard's peg, as a click on that piece would.
pub fn ring_piece() {
  player.ring(:chime(studio.bars[@tab_stop.column][@tab_stop.lane]))
}

fn id_of(peg: Peg) -> HtmlName { "peg-{lane_name(peg.lane)}{peg.column + 1}" }

fn label_of(peg: Peg) -> Text {
  place = "Column {peg.column + 1}, lane {lane_name(peg.lane)}"
  gate = studio.layout.gate_at(peg.column, peg.lane) else return place
  "{place}, gate to {lane_name(gate.other_end(peg.lane))}"
}

fn move_focus(from: Peg, event: KeyEvent) {
  (right, up) = match event.key {
    "ArrowUp" => (0, 1)
    "ArrowDown" => (0, -1)
    "ArrowLeft" => (-1, 0)
    "ArrowRight" => (1, 0)
    else => return
  }

  event.prevent_default()
  Window.focus(id_of(nearest_peg(from.column + right, from.lane + up)))
}

// The whole board has one drag, so the pointer that presses first has the pegs to itself.
live drag = dragging.drag<Peg>(
  on.lift: follow(),
  on.follow: follow(),
  on.drop: pegs.finish_stretch(),
  on.cancel: pegs.cancel(),
)

// The event that began the latest press.
var pressed_by: PointerEvent? = none

// A browser may send no click after a touch that lasts longer than this.
const quick_tap_ms = 250.0

fn hold(peg: Peg, event: PointerEvent) {
  is_first = @drag.begin(peg, event.handle) or not @drag.is_pressed
  if not is_first or event.button != 0 { return }
  @pressed_by = event
  pegs.hold(peg)
}

// A press becomes a stretch once it leaves its peg. The loose end follows the pointer's height
// alone, so a drag needn't be straight.
fn follow() {
  if pegs.held is some(peg) and not is_over(peg, @drag.pointer) { pegs.begin_stretch(peg) }
  column = pegs.stretch?.anchor.column else return
  box = page.rect("#pegs-{column + 1}") else return
  pegs.stretch_to(drawing.lane_at(100.0 * (@drag.pointer.y - box.y) / box.height, studio.lanes))
}

fn is_over(peg: Peg, point: dragging.Point) -> Bool {
  box = page.rect("#{id_of(peg)}") else return false
  box.x <= point.x <= box.x + box.width and box.y <= point.y <= box.y + box.height
}

fn finish_slow_tap(peg: Peg, event: PointerEvent) {
  start = @pressed_by else return
  is_slow = event.time_stamp - start.time_stamp > quick_tap_ms
  if event.id == start.id and (event.touch or event.pen) and is_slow { pegs.let_go(peg) }
}

fn click(peg: Peg, event: PointerEvent) {
  is_by_key = event.click_count == 0
  if is_by_key { pegs.press(peg) } else if not @drag.is_pressed { pegs.let_go(peg) }
}

// A touch that has already done its work needs no click, which might land on something that has
// since moved under the finger.
fn drop_spare_click(event: BasicEvent) {
  if pegs.held is none { event.prevent_default() }
}

pub view Pegboard(column: Int) {
  // A finger that has rested long enough to drag lights up its column too.
  live is_choosing = pegs.picked?.column == column
    or pegs.stretch?.anchor.column == column
    or (@drag.is_lifted and pegs.held?.column == column)

  <div
    class="pegs"
    id="pegs-{column + 1}"
    class.choosing={@is_choosing}
    on.touchmove={if @drag.is_lifted { event.prevent_default() }}
    on.touchend={drop_spare_click(event)}
  >
    for lane in 0..studio.lanes {
      peg = Peg { column, lane }
      <PegButton
        peg={peg}
        on.pointerdown={hold(peg, event)}
        on.pointerup={finish_slow_tap(peg, event)}
        on.click={click(peg, event)}
      />
    }
  </div>
}

view PegButton(peg: Peg, ...button) {
  <button
    class="plain peg"
    class.taken={pegs.is_taken(peg)}
    id={id_of(peg)}
    aria-label={label_of(peg)}
    aria-pressed={pegs.picked == peg}
    tabindex={if peg == @tab_stop { 0 } else { -1 }}
    on.focus={@last_focused = peg}
    on.keydown={move_focus(peg, event)}
    ...
  ></button>
}
