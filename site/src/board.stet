// The board: the tune on the left, and then each column of gates with the bar that it makes.
import icons { Icon }
import ./bar { Bar }
import ./column_menu { ColumnMenu }
import ./drawing { lane_name, stage_width }
import ./gates { Gates }
import ./player
import ./rules/column { Column }
import ./staff { Staff }
import ./studio
import ./tune_rack { TuneRack }

// These are in pixels.
const tune_width = 80
const spare_width = 52

pub view Board() {
  <div class="board" style.--lanes={studio.lanes} style.--beat="{player.beat_seconds}s">
    <LaneNames/>
    <div class="stages" id="stages">
      <TuneStage/>
      for at in 0..studio.open_columns { <Stage at={at}/> }
      <EdgeMarks/>
    </div>
  </div>
}

// Marks each edge that has more of the board beyond it.
view EdgeMarks() {
  live spare = if studio.layout.is_full() { 0 } else { spare_width }
  live least_width = tune_width + studio.layout.columns.sum(stage_width) + @spare

  <div class="edges" aria-hidden="true" style.--least-width="{@least_width}px">
    <div class="more before"><Icon name={icons.chevrons_left}/></div>
    <div class="more after"><Icon name={icons.chevrons_right}/></div>
  </div>
}

view TuneStage() {
  <section
    class="stage first {progress_of(0)}"
    aria-label="The tune"
    style.flex-basis="{tune_width}px"
  >
    <header>
      if studio.challenge is none { "My tune" } else { "Sea’s tune" }
    </header>
    <div class="lanes">
      if studio.challenge is none { <TuneRack/> } else { <Bar at={0}/> }
    </div>
    <Staff at={0}/>
  </section>
}

// Scrolls a long board sideways to the bar that's playing, without moving the page.
task follow_playhead {
  restart on player.playhead?.bar

  bar = player.playhead?.bar else return
  (window_width, _) = Window.size()
  left_edge =
    studio.layout.columns[..(bar - 1).clamp(0, studio.layout.columns.size)].sum(stage_width)
  Window.scroll("stages", left_edge + tune_width - window_width / 4, 0)
}

view LaneNames() {
  <div class="lane-names" aria-hidden="true">
    for lane in 0..studio.lanes { <span>{lane_name(lane)}</span> }
  </div>
}

// The stage after the last column is a spare, which has no bar until it's given a gate.
view Stage(at: Int) {
  live is_spare = at == studio.layout.columns.size
  live column = studio.layout.columns.get(at) else Column()

  <section
    class="stage {progress_of(at + 1)}"
    class.spare={@is_spare}
    id="column-{at + 1}"
    aria-label="Column {at + 1}"
    style.flex-basis="{if @is_spare { spare_width } else { stage_width(@column) }}px"
  >
    <header>
      if @is_spare { "New" } else { <ColumnMenu at={at}/> }
    </header>
    <div class="lanes">
      <Gates at={at} column={@column}/>
      if not @is_spare { <Bar at={at + 1}/> }
    </div>
    if not @is_spare { <Staff at={at + 1}/> }
  </section>
}

// While the song plays, a bar appears only when its turn comes. It slides in on the beat before.
fn progress_of(at: Int) -> HtmlName {
  playhead = player.playhead else return "still"
  is_resting = playhead.beat >= studio.lanes
  if at == playhead.bar { return "sounding" }
  if at == playhead.bar + 1 and is_resting { return "arriving" }
  if at < playhead.bar { "played" } else { "waiting" }
}
