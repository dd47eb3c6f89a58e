// The pegs of one column, as buttons. The Tab key stops at one peg of the whole board, and the
// arrow keys reach the others.
import page
import extra/sortable/dragging
import ./drawing { lane_name }
import ./pegs { Peg }
import ./player
import ./studio

var last_focused = Peg { column: 0, lane: 0 }

live tab_stop = nearest_peg(@last_focused.column, @last_focused.lane)

fn nearest_peg(column: Int, lane: Int) -> Peg {
  Peg { column: column.clamp(0, studio.open_columns - 1), lane: lane.clamp(0, studio.lanes - 1) }
}

// Rings the piece that arrives at the keyboard's peg, as a click on that piece would.
pub fn ring_piece() {
  player.ring(:chime(studio.bars[@tab_stop.column][@tab_stop.lane]))
}

fn id_of(peg: Peg) -> HtmlName { "peg-{lane_name(peg.lane)}{peg.column + 1}" }

fn label_of(peg: Peg) -> Text {
  place = "Column {peg.column + 1}, lane {lane_name(peg.lane)}"
  gate = studio.layout.gate_at(peg.column, peg.lane) else return place
  "{place}, gate to {lane_name(gate.other_end(peg.lane))}"
}

fn move_focus(from: Peg, event: KeyEvent) {
  (right, up) = match event.key {
    "ArrowUp" => (0, 1)
    "ArrowDown" => (0, -1)
    "ArrowLeft" => (-1, 0)
    "ArrowRight" => (1, 0)
    else => return
  }

  event.prevent_default()
  Window.focus(id_of(nearest_peg(from.column + right, from.lane + up)))
}

// The whole board has one drag, so the pointer that presses first has the pegs to itself.
live drag = dragging.drag<Peg>(
  on.lift: lift(value),
  on.follow: follow(),
  on.drop: pegs.finish_stretch(),
  on.cancel: pegs.cancel(),
)

// The browser sends a click after a drag that ends where it began, and that isn't a press.
var has_dragged = false

fn hold(peg: Peg, event: PointerEvent) {
  is_first = @drag.begin(peg, event.handle) or not @drag.is_pressed
  if is_first { @has_dragged = false }
}

fn lift(peg: Peg) {
  @has_dragged = true
  pegs.begin_stretch(peg)
  follow()
}

// The loose end follows the pointer's height alone, so a drag needn't be straight.
fn follow() {
  column = pegs.stretch?.anchor.column else return
  box = page.rect("#pegs-{column + 1}") else return
  pegs.stretch_to(drawing.lane_at(100.0 * (@drag.pointer.y - box.y) / box.height, studio.lanes))
}

fn click(peg: Peg, event: PointerEvent) {
  is_by_key = event.click_count == 0
  if is_by_key or not (@has_dragged or @drag.is_pressed) { pegs.press(peg) }
}

pub view Pegboard(column: Int) {
  <div
    class="pegs"
    id="pegs-{column + 1}"
    class.choosing={pegs.picked?.column == column or pegs.stretch?.anchor.column == column}
    on.touchmove={if @drag.is_lifted { event.prevent_default() }}
  >
    for lane in 0..studio.lanes {
      peg = Peg { column, lane }
      <PegButton peg={peg} on.pointerdown={hold(peg, event)} on.click={click(peg, event)}/>
    }
  </div>
}

view PegButton(peg: Peg, ...button) {
  <button
    class="plain peg"
    class.taken={pegs.is_taken(peg)}
    id={id_of(peg)}
    aria-label={label_of(peg)}
    aria-pressed={pegs.picked == peg}
    tabindex={if peg == @tab_stop { 0 } else { -1 }}
    on.focus={@last_focused = peg}
    on.keydown={move_focus(peg, event)}
    ...
  ></button>
}
