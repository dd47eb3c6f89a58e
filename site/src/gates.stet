// One column of gates, drawn over its pegs and the trails of the pieces that cross it.
import ./drawing { Tracks, gate_name, lane_y }
import ./glass { paleness }
import ./news
import ./pegboard { Pegboard }
import ./pressing
import ./rules/advice { Placement }
import ./rules/column { Column, Gate, gate_between }
import ./studio

pub view Gates(at: Int, column: Column) {
  live before = studio.bars[at]
  live tracks = Tracks.of(column)
  live stretch = if pressing.stretch?.anchor.column == at { pressing.stretch } else { none }

  <div class="gates">
    <Trails column={column} before={@before}/>
    <Pegboard column={at}/>
    for gate in column.gates key gate.low {
      <GateMark
        gate={gate}
        x={@tracks.x(gate)}
        class.swapping={gate.swaps(@before)}
        class.suggested={news.suggested == Placement { column: at, gate }}
        class.idle={studio.idle_gates.has(Placement { column: at, gate })}
        class.lifted={@stretch is some(held) and gate.touches(held.anchor.lane)}
      />
    }
    if @stretch is some(held) { <LooseGate stretch={held}/> }
  </div>
}

view Trails(column: Column, before: [Int]) {
  <svg class="trails" viewBox="0 0 100 100" preserveAspectRatio="none" aria-hidden="true">
    for lane, piece in before key lane {
      <path
        class="tinted"
        style.--pale={paleness(piece, before.size)}
        d={drawing.trail(column, before, lane)}
      />
    }
  </svg>
}

view LooseGate(stretch: pressing.Stretch) {
  if stretch.loose_end is some(lane) and gate_between(stretch.anchor.lane, lane) is some(gate) {
    <GateMark gate={gate} x={50.0} class="loose"/>
  }
}

view GateMark(gate: Gate, x: F64, ...div) {
  <div
    class="gate"
    data-lanes={gate_name(gate)}
    style.left="{x}%"
    style.top="{lane_y(gate.high, studio.lanes)}%"
    style.bottom="{100.0 - lane_y(gate.low, studio.lanes)}%"
    ...
  ></div>
}
