// The board: the tune on the left, and then each column of gates with the bar that it makes.
import ./column_menu { ColumnMenu }
import ./drawing { Tracks, lane_name, lane_y, stage_width }
import ./glass { Glass, paleness }
import ./pegboard { Pegboard }
import ./pegs
import ./player
import ./rules/advice { Placement }
import ./rules/column { Column, Gate, gate_between }
import ./rules/layout { is_rising }
import ./staff { Staff }
import ./studio
import ./tune_rack { TuneRack }

const tune_width = 80

pub view Board() {
  <div class="board" style.--lanes={studio.lanes} style.--beat="{player.beat_seconds}s">
    <LaneNames/>
    <div class="stages" id="stages">
      <TuneStage/>
      for at in 0..studio.open_columns { <Stage at={at}/> }
    </div>
  </div>
}

view TuneStage() {
  <section
    class="stage first {progress_of(0)}"
    aria-label="The tune"
    style.flex-basis="{tune_width}px"
  >
    <header>
      if studio.challenge is none { "My tune" } else { "Sea’s tune" }
    </header>
    <div class="lanes">
      if studio.challenge is none { <TuneRack/> } else { <Bar at={0}/> }
    </div>
    <Staff at={0}/>
  </section>
}

// Scrolls a long board sideways to the bar that's playing, without moving the page.
task follow_playhead {
  restart on player.playhead?.bar

  bar = player.playhead?.bar else return
  (window_width, _) = Window.size()
  left_edge =
    studio.layout.columns[..(bar - 1).clamp(0, studio.layout.columns.size)].sum(stage_width)
  Window.scroll("stages", left_edge + tune_width - window_width / 4, 0)
}

view LaneNames() {
  <div class="lane-names" aria-hidden="true">
    for lane in 0..studio.lanes { <span>{lane_name(lane)}</span> }
  </div>
}

// The stage after the last column is a spare, which has no bar until it's given a gate.
view Stage(at: Int) {
  live is_spare = at == studio.layout.columns.size
  live column = studio.layout.columns.get(at) else Column()
  live before = studio.bars[at]
  live tracks = Tracks.of(@column)
  live stretch = if pegs.stretch?.anchor.column == at { pegs.stretch } else { none }

  <section
    class="stage {progress_of(at + 1)}"
    class.spare={@is_spare}
    id="column-{at + 1}"
    aria-label="Column {at + 1}"
    style.flex-basis="{if @is_spare { 52 } else { stage_width(@column) }}px"
  >
    <header>
      if @is_spare { "New" } else { <ColumnMenu at={at}/> }
    </header>
    <div class="lanes">
      <div class="gates">
        <Trails column={@column} before={@before}/>
        <Pegboard column={at}/>
        for gate in @column.gates key gate.low {
          <GateMark
            gate={gate}
            x={@tracks.x(gate)}
            class.swapping={gate.swaps(@before)}
            class.suggested={pegs.suggested == Placement { column: at, gate }}
            class.idle={studio.idle_gates.has(Placement { column: at, gate })}
            class.lifted={@stretch is some(held) and gate.touches(held.anchor.lane)}
          />
        }
        if @stretch is some(held) { <LooseGate stretch={held}/> }
      </div>
      if not @is_spare { <Bar at={at + 1}/> }
    </div>
    if not @is_spare { <Staff at={at + 1}/> }
  </section>
}

view Trails(column: Column, before: [Int]) {
  <svg class="trails" viewBox="0 0 100 100" preserveAspectRatio="none" aria-hidden="true">
    for lane, piece in before key lane {
      <path
        class="tinted"
        style.--pale={paleness(piece, before.size)}
        d={drawing.trail(column, before, lane)}
      />
    }
  </svg>
}

view LooseGate(stretch: pegs.Stretch) {
  if stretch.loose_end is some(lane) and gate_between(stretch.anchor.lane, lane) is some(gate) {
    <GateMark gate={gate} x={50.0} class="loose"/>
  }
}

view GateMark(gate: Gate, x: F64, ...div) {
  <div
    class="gate"
    data-lanes="{lane_name(gate.low)}{lane_name(gate.high)}"
    style.left="{x}%"
    style.top="{lane_y(gate.high, studio.lanes)}%"
    style.bottom="{100.0 - lane_y(gate.low, studio.lanes)}%"
    ...
  ></div>
}

view Bar(at: Int) {
  <ol class="bar" id="bar-{at}" aria-label={if at == 0 { "The tune" } else { "After column {at}" }}>
    for lane, piece in studio.bars[at] key lane {
      <li class.astray={is_astray(at, lane)} style.--drop={lane - source_lane(at, lane)}>
        <Glass
          piece={piece}
          lanes={studio.lanes}
          is_ringing={player.is_at(at, lane)}
          role="presentation"
          on.click={player.ring(:chime(piece))}
        />
      </li>
    }
  </ol>
}

// Whether a piece of the last bar is out of order with one of its neighbors.
fn is_astray(at: Int, lane: Int) -> Bool {
  bar = studio.bars[at]
  at == studio.bars.size - 1 and not is_rising(bar[max(lane - 1, 0)..min(lane + 2, bar.size)])
}

// The lane that a piece was in, one bar earlier.
fn source_lane(at: Int, lane: Int) -> Int {
  if at == 0 { return lane }
  gate = studio.layout.columns[at - 1].swapping_gate(studio.bars[at - 1], lane) else return lane
  gate.other_end(lane)
}

// While the song plays, a bar appears only when its turn comes. It slides in on the beat before.
fn progress_of(at: Int) -> HtmlName {
  playhead = player.playhead else return "still"
  is_resting = playhead.beat >= studio.lanes
  if at == playhead.bar { return "sounding" }
  if at == playhead.bar + 1 and is_resting { return "arriving" }
  if at < playhead.bar { "played" } else { "waiting" }
}
