// The pegs of one column, as buttons. The Tab key stops at one peg of the whole board, and the
// arrow keys reach the others.
import ./drawing { lane_name }
import ./pegs { Peg }
import ./studio

var last_focused = Peg { column: 0, lane: 0 }

live tab_stop = nearest_peg(@last_focused.column, @last_focused.lane)

fn nearest_peg(column: Int, lane: Int) -> Peg {
  Peg { column: column.clamp(0, studio.open_columns - 1), lane: lane.clamp(0, studio.lanes - 1) }
}

fn id_of(peg: Peg) -> HtmlName { "peg-{lane_name(peg.lane)}{peg.column + 1}" }

fn label_of(peg: Peg) -> Text {
  place = "Column {peg.column + 1}, lane {lane_name(peg.lane)}"
  gate = studio.song.layout.gate_at(peg.column, peg.lane) else return place
  "{place}, gate to {lane_name(gate.other_end(peg.lane))}"
}

fn move_focus(from: Peg, event: KeyEvent) {
  (right, up) = match event.key {
    "ArrowUp" => (0, 1)
    "ArrowDown" => (0, -1)
    "ArrowLeft" => (-1, 0)
    "ArrowRight" => (1, 0)
    else => return
  }

  event.prevent_default()
  Window.focus(id_of(nearest_peg(from.column + right, from.lane + up)))
}

pub view Pegboard(column: Int) {
  <div class="pegs" class.choosing={pegs.picked?.column == column}>
    for lane in 0..studio.lanes { <PegButton peg={Peg { column, lane }}/> }
  </div>
}

view PegButton(peg: Peg) {
  <button
    class="plain peg"
    class.taken={pegs.is_taken(peg)}
    id={id_of(peg)}
    aria-label={label_of(peg)}
    aria-pressed={pegs.picked == peg}
    tabindex={if peg == @tab_stop { 0 } else { -1 }}
    on.click={pegs.press(peg)}
    on.focus={@last_focused = peg}
    on.keydown={move_focus(peg, event)}
  ></button>
}
