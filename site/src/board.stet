// The board: the tune on the left, and then each column of gates with the bar that it makes.
import ./drawing { Tracks, lane_y }
import ./glass { Glass, paleness }
import ./rules/column { Column, Gate }
import ./studio

pub view Board() {
  <div class="board" style.--lanes={studio.lanes}>
    <section class="stage first" aria-label="The tune">
      <header>"Tune"</header>
      <div class="lanes">
        <LaneNumbers/>
        <Bar at={0}/>
      </div>
    </section>
    for at, column in studio.song.layout.columns key at { <Stage at={at} column={column}/> }
  </div>
}

view LaneNumbers() {
  <div class="lane-numbers" aria-hidden="true">
    for lane in 1..=studio.lanes { <span>"{lane}"</span> }
  </div>
}

view Stage(at: Int, column: Column) {
  live before = studio.bars[at]
  live tracks = Tracks.of(column)

  <section
    class="stage"
    id="column-{at + 1}"
    aria-label="Column {at + 1}"
    style.--tracks={@tracks.count()}
  >
    <header>"{at + 1}"</header>
    <div class="lanes">
      <div class="gates">
        <Trails column={column} before={@before}/>
        for gate in column.gates key gate.low {
          <GateMark gate={gate} x={@tracks.x(gate)} class.swapping={gate.swaps(@before)}/>
        }
      </div>
      <Bar at={at + 1}/>
    </div>
  </section>
}

view Trails(column: Column, before: [Int]) {
  <svg class="trails" viewBox="0 0 100 100" preserveAspectRatio="none" aria-hidden="true">
    for lane, piece in before key lane {
      <path
        class="tinted"
        style.--pale={paleness(piece, before.size)}
        d={drawing.trail(column, before, lane)}
      />
    }
  </svg>
}

view GateMark(gate: Gate, x: F64, ...div) {
  <div
    class="gate"
    data-lanes="{gate.low + 1}-{gate.high + 1}"
    style.left="{x}%"
    style.top="{lane_y(gate.high, studio.lanes)}%"
    style.bottom="{100.0 - lane_y(gate.low, studio.lanes)}%"
    ...
  ></div>
}

view Bar(at: Int) {
  <ol class="bar" id="bar-{at}" aria-label={if at == 0 { "The tune" } else { "After column {at}" }}>
    for lane, piece in studio.bars[at] key lane {
      <li class="tinted" style.--pale={paleness(piece, studio.lanes)}>
        <Glass piece={piece} lanes={studio.lanes}/>
      </li>
    }
  </ol>
}
