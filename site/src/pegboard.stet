// The pegs of one column, as buttons. The Tab key stops at one peg of the whole board, and the
// arrow keys reach the others.
import ./drawing { lane_name }
import ./pegs { Peg }
import ./player
import ./pressing
import ./studio

var last_focused = Peg { column: 0, lane: 0 }

live tab_stop = nearest_peg(@last_focused.column, @last_focused.lane)

fn nearest_peg(column: Int, lane: Int) -> Peg {
  Peg { column: column.clamp(0, studio.open_columns - 1), lane: lane.clamp(0, studio.lanes - 1) }
}

// Rings the piece that arrives at the keyboard's peg, as a click on that piece would.
pub fn ring_piece() {
  player.ring(:chime(studio.bars[@tab_stop.column][@tab_stop.lane]))
}

fn label_of(peg: Peg) -> Text {
  place = "Column {peg.column + 1}, lane {lane_name(peg.lane)}"
  gate = studio.layout.gate_at(peg.column, peg.lane) else return place
  "{place}, gate to {lane_name(gate.other_end(peg.lane))}"
}

fn move_focus(from: Peg, event: KeyEvent) {
  (right, up) = match event.key {
    "ArrowUp" => (0, 1)
    "ArrowDown" => (0, -1)
    "ArrowLeft" => (-1, 0)
    "ArrowRight" => (1, 0)
    else => return
  }

  event.prevent_default()
  Window.focus(nearest_peg(from.column + right, from.lane + up).element_id())
}

// Enter and Space click a button too, but with no press before it.
fn click(peg: Peg, event: PointerEvent) {
  is_by_key = event.click_count == 0
  if is_by_key { pegs.pick(peg) } else { pressing.click(peg) }
}

pub view Pegboard(column: Int) {
  <div
    class="pegs"
    id="pegs-{column + 1}"
    class.choosing={pegs.picked?.column == column or pressing.active_column == column}
    on.touchmove={pressing.prevent_scrolling(event)}
    on.touchend={pressing.prevent_spare_click(event)}
  >
    for lane in 0..studio.lanes {
      peg = Peg { column, lane }
      <PegButton
        peg={peg}
        on.pointerdown={pressing.begin(peg, event)}
        on.pointerup={pressing.release(peg, event)}
        on.click={click(peg, event)}
      />
    }
  </div>
}

view PegButton(peg: Peg, ...button) {
  <button
    class="plain peg"
    class.taken={pegs.is_taken(peg)}
    id={peg.element_id()}
    aria-label={label_of(peg)}
    aria-pressed={pegs.picked == peg}
    tabindex={if peg == @tab_stop { 0 } else { -1 }}
    on.focus={@last_focused = peg}
    on.keydown={move_focus(peg, event)}
    ...
  ></button>
}
