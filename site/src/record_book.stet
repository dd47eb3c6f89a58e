// The book of records, which has a row for each number of pieces.
import fields
import icons { Icon }
import storage
import extra/data_table
import widgets/dialog
import ./records { Pair }
import ./rules/column { max_lanes }
import ./rules/layout { LaneCount, min_lanes }
import ./rules/measure { Measure, size_of }
import ./rules/record { Record }
import ./rules/song { Song }
import ./studio

data Row { lanes: LaneCount }
Row is fields.Fields

const rows = List.filled_by(max_lanes - min_lanes + 1, at => Row { lanes: min_lanes + at })

var is_open = false

// The records are only read while the book is open, since each has to be judged again.
var pairs = Map<LaneCount, Pair>()

fn read_pairs() {
  for row in rows { @pairs[row.lanes] = records.pair_for(row.lanes) }
}

live other_tabs = storage.watch(records.key_prefix, on.outside_change: if @is_open { read_pairs() })

live is_empty = @pairs.all((_, pair) => pair.is_empty())
live goals_reached = @pairs.values().sum(pair => pair.goals_reached())

fn open_book() {
  read_pairs()
  @is_open = true
  Window.scroll_to("size-{studio.lanes}")
}

// The song comes with a tune of its own, so the sea's makes way.
fn take_up(song: Song) {
  @is_open = false
  studio.open_new(song)
  studio.set_challenge(none)
}

action ask_to_forget(lanes: LaneCount, seen: Pair) {
  skip if running

  lines = Measure.all.filter_map(
    measure => seen.get(measure).map(it => "Fewest {measure.name}: {size_of(it.song.layout)}.")
  )
  is_sure = await dialog.confirm(
    "Forget your records for {lanes} pieces?",
    detail: "{lines.join(" ")} Undo won’t bring them back.",
    accept: "Forget them",
    decline: "Keep them",
    is_destructive: true,
  )
  if not is_sure { return }
  records.forget(lanes, seen)
  @pairs[lanes] = records.pair_for(lanes)

  // The button that had the focus has gone with the records.
  Window.focus("start-{lanes}")
}

pub view RecordsButton() {
  <button class="ghost" aria-haspopup="dialog" on.click={open_book()}>
    <Icon name={icons.book_open}/>"Records"
  </button>
}

pub view RecordBook() {
  if @is_open {
    <dialog.Dialog class="book" aria-label="Your records" on.close={@is_open = false}>
      <header>
        <h2>"Your records"</h2>
        <p class="total">
          <Icon name={icons.star}/><b>"{@goals_reached} of {rows.size * Measure.all.size}"</b>
          " goals reached"
        </p>
        // The book's buttons have no tooltips, since one would take the Escape that should close
        // it.
        <button class="ghost icon" aria-label="Close the book" on.click={@is_open = false}>
          <Icon name={icons.x}/>
        </button>
      </header>
      if @is_empty {
        <p class="how">
          "You have no records yet. To earn one, place, move or remove a gate, insert or remove a "
          "column, or pack, so that the layout sorts every tune."
        </p>
      } else {
        <p class="how">"Pick a record to open it, or start any size with no gates."</p>
      }
      <Sizes/>
    </dialog.Dialog>
  }
}

view Sizes() {
  live columns = [
    data_table.column("size", "Size", sortable: false, has_data: false),
    data_table.column("gates", "Fewest gates", sortable: false, has_data: false),
    data_table.column("columns", "Fewest columns", sortable: false, has_data: false),
    data_table.actions_column("Actions", width: 150),
  ]
  live table = data_table.table(rows, row => "{row.lanes}", @columns)

  <data_table.Table table={@table} label="Records by size" class="sizes">
    view cell(row, field) {
      if Measure.from_name(field) is some(measure) {
        <Standing lanes={row.lanes} measure={measure}/>
      } else if field == "size" {
        <span class="pieces" id="size-{row.lanes}">"{row.lanes} pieces"</span>
      } else {
        <Actions lanes={row.lanes}/>
      }
    }
  </data_table.Table>
}

view Standing(lanes: LaneCount, measure: Measure) {
  <div class="standing" id="record-{lanes}-{measure.name}">
    if @pairs.get(lanes)?.get(measure) is some(record) {
      <RecordButton record={record} measure={measure}/>
    } else {
      <span class="absent">"None yet"</span>
    }
    <small>"goal {measure.goal(lanes)}"</small>
  </div>
}

view RecordButton(record: Record, measure: Measure) {
  live layout = record.song.layout
  live is_reached = record.reaches_goal(measure)
  live title = "fewest {measure.name} with {@layout.lanes} pieces: {size_of(@layout)}"

  <button
    class="small record"
    class.reached={@is_reached}
    aria-label="Open your record for {@title}{if @is_reached { ", goal reached" } else { "" }}"
    on.click={take_up(record.song)}
  >
    <span>{size_of(@layout)}</span>
    if @is_reached { <Icon name={icons.star}/> }
  </button>
}

view Actions(lanes: LaneCount) {
  <div class="actions">
    <button
      class="small"
      id="start-{lanes}"
      aria-label="Start {lanes} pieces"
      on.click={take_up(Song.falling(lanes))}
    >
      "Start"
    </button>
    if @pairs.get(lanes) is some(pair) and not pair.is_empty() {
      <button
        class="small"
        aria-label="Forget your records for {lanes} pieces"
        on.click={ask_to_forget(lanes, pair)}
      >
        "Forget"
      </button>
    }
  </div>
}
