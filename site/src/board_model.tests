// These change the song in every way that the page allows, and compare all that it then shows with
// a plain model. The model uses none of the page's own rules.
import random
import test_tabs { BrowserTab, css, open_tab, wait }
import ./sound/speaker { Speaker }
import ./visitor {
  SilentSpeaker, bar, book_row, finding, gate_count, gates, hint, outcome, pick, stored_records,
  tally, use_column_menu,
}

with test_tabs, Speaker = SilentSpeaker {}

const lane_names = "ABCDEFGHIJKL"

// A column is the names of its gates, such as "AC".
data Model { tune: List<Int>, columns: List<List<Text>> }

fn lanes_of(gate: Str) -> (Int, Int) { (Int(gate[0] - 'A'), Int(gate[1] - 'A')) }

fn Model.bars(self, tune: [Int]) -> List<List<Int>> {
  var bars: List<List<Int>> = [tune]
  for at, column in @columns {
    var next = copy bars[at]
    for gate in column {
      (low, high) = lanes_of(gate)
      if next[low] > next[high] { next.swap(low, high) }
    }

    bars.push(next)
  }

  bars
}

fn Model.is_defeated_by(self, tune: [Int]) -> Bool { @bars(tune)[@columns.size] != tune.sorted() }

fn Model.defeats(self) -> List<List<Int>> {
  var tunes: List<List<Int>> = [[]]
  for _ in @tune {
    tunes = tunes.flat_map(start => [start + [1], start + [@tune.size]])
  }

  tunes.filter(tune => @is_defeated_by(tune))
}

fn Model.resize(edit self, tune: [Int]) {
  @tune = tune
  @columns.retain(column => column.is_empty() or column.any(gate => lanes_of(gate).1 < tune.size))
  for edit column in @columns { column.retain(gate => lanes_of(gate).1 < tune.size) }
}

fn Model.twin_of(self, gate: Str) -> Text {
  upside_down = lane_names[..@tune.size].bytes.reversed()
  (low, high) = lanes_of(gate)
  "{Char(upside_down[high])}{Char(upside_down[low])}"
}

fn Model.packed(self) -> Model {
  var columns = List<List<Text>>()
  for gate in @columns.flat_map(column => column) {
    last = columns.find_last_where(
      column => column.any(earlier => earlier.has(gate[0]) or earlier.has(gate[1]))
    )
    at = (last else -1) + 1
    if at == columns.size { columns.push([]) }
    columns[at].push(gate)
  }

  Model { ..self, columns }
}

fn Model.gate_count(self) -> Int { @columns.sum(column => column.size) }

fn Model.counts(self) -> Text { "{@gate_count()}/{@columns.size}" }

fn Model.link(self) -> Text {
  tune = @tune.map(piece => lane_names[piece - 1..piece]).join("")
  (tune + @columns.map(column => ".{column.join("")}").join("")).lower_ascii()
}

// The records for gates and for columns are the first best of all the edits that sorted.
fn best_of(entries: [Model], size: Int) -> List<Model> {
  rivals = entries.filter(entry => entry.tune.size == size)
  if rivals.is_empty() { return [] }
  [
    rivals.sorted_by(it => (it.gate_count(), it.columns.size))[0],
    rivals.sorted_by(it => (it.columns.size, it.gate_count()))[0],
  ]
}

fn expect_stored_records(tab: BrowserTab, entries: [Model]) {
  for size in 2..=6 {
    expect stored_records(tab, size).filter(text => text != "")
      == best_of(entries, size).map(best => best.link())
  }
}

fn expect_book(tab: BrowserTab, entries: [Model]) {
  tab.click("Records")
  for size in 2..=6 {
    counts = best_of(entries, size).map(best => best.counts()).join(" ")
    expect book_row(tab, size).replace("*", "") == if counts == "" { "- -" } else { counts }
  }
}

fn first_bar(tab: BrowserTab) -> List<Int> {
  bar(tab, 0).split(' ').list().map(piece => piece.to_int() else panic("a piece has a number"))
}

fn sea_tune(tab: BrowserTab) -> List<Int>? {
  if outcome(tab).starts_with("The sea") { first_bar(tab) } else { none }
}

fn expect_board(tab: BrowserTab, model: Model) {
  defeats = model.defeats()
  if sea_tune(tab) is some(tune) { expect defeats.has(tune) }
  tune = sea_tune(tab) else model.tune
  expect outcome(tab).contains("unsorted") == model.is_defeated_by(tune)
  expect finding(tab).starts_with(
    if defeats.is_empty() {
      "It sorts"
    } else {
      "The sea can defeat it: {defeats.size.with_commas()} of"
    }
  )

  for at, pieces in model.bars(tune) {
    expect bar(tab, at) == pieces.map(piece => "{piece}").join(" ")
  }

  for at, column in model.columns { expect gates(tab, at + 1) == column.sorted().join(" ") }
  expect bar(tab, model.columns.size + 1) == ""
  expect tally(tab).starts_with("{model.counts()} against")
  expect tab.is_disabled("Pack") == (model.packed() == model)
}

// These share a tune, so that the sea's may outlast a link. The last sorts everything.
table Link | address: Str          | columns: Str {
  early    | "/#cdab.abcd"         | "AB CD"
  crossed  | "/#cdab.acbd..bc"     | "AC BD..BC"
  whole    | "/#cdab.abcd.acbd.bc" | "AB CD.AC BD.BC"
}

fn Link.model(self) -> Model {
  columns = @columns.split('.').list().map(column => column.words().list().map(gate => Text(gate)))
  Model { tune: [3, 4, 1, 2], columns }
}

type Step =
  | join(column: Int, low: Int, high: Int)
  | remove_column(Int)
  | insert_column(Int)
  | pack
  | more_pieces
  | fewer_pieces
  | shuffle
  | adopt
  | open(Link)
  | undo
  | redo
  | ask_the_sea
  | listen
  | switch_mirror

// Takes a step that may change the song, on the page and in the model.
fn change(tab: BrowserTab, edit model: Model, step: Step, is_mirroring: Bool) {
  size = model.tune.size
  match step {
    :join(column, a, b) => join(
      tab,
      edit model,
      column % (model.columns.size + 1),
      a % size,
      b % size,
      is_mirroring: is_mirroring,
    )
    :remove_column(at) if at < model.columns.size => {
      use_column_menu(tab, at + 1, "Remove this column")
      _ = model.columns.remove(at)
    }
    :insert_column(at) if at < model.columns.size => {
      use_column_menu(tab, at + 1, "Insert a column before")
      model.columns.insert(at, [])
    }
    :pack => {
      tab.press_in("Pack", "enter")
      model = model.packed()
    }
    :more_pieces if size < 6 => {
      tab.click("More pieces")
      model.resize(model.tune[..size / 2] + [size + 1] + model.tune[size / 2..])
    }
    :fewer_pieces if size > 2 => {
      tab.click("Fewer pieces")
      model.resize(model.tune.filter(piece => piece < size))
    }
    :shuffle => {
      tab.click("Shuffle")
      expect first_bar(tab) != model.tune and first_bar(tab).sorted() == model.tune.sorted()
      model.tune = first_bar(tab)
    }
    :adopt if sea_tune(tab) is not none => {
      tab.click("Try it in full color")
      expect model.is_defeated_by(first_bar(tab)) and first_bar(tab).sorted() == model.tune.sorted()
      model.tune = first_bar(tab)
    }
    :open(link) if tab.address() != link.address => {
      tab.visit(link.address)
      model = link.model()
    }
    else => {}
  }
}

// Removes the gate on the first lane, or else joins it to the second if that's free.
fn join(tab: BrowserTab, edit model: Model, at: Int, a: Int, b: Int, is_mirroring: Bool = false) {
  (first, second) = (lane_names[a..a + 1], lane_names[b..b + 1])
  column = copy (model.columns.get(at) else [])
  if column.first_where(gate => gate.contains(first)) is some(removed) {
    twin = model.twin_of(removed)
    twin_goes = is_mirroring and twin != removed and column.has(twin)
    pick(tab, ["{first}{at + 1}"])
    model.columns[at].retain(gate => gate != removed and not (twin_goes and gate == twin))
    expect hint(tab)
      .starts_with(if twin_goes { "Also removed its twin, {twin}," } else { "Pick two" })
    return
  }

  pick(tab, ["{first}{at + 1}", "{second}{at + 1}"])
  tab.press("escape")
  if a == b or column.any(gate => gate.contains(second)) { return }
  if at == model.columns.size { model.columns.push([]) }
  placed = if a < b { first + second } else { second + first }
  model.columns[at].push(placed)

  twin = model.twin_of(placed)
  if not is_mirroring or model.columns[at].has(twin) {
    expect hint(tab).starts_with("Pick two")
  } else if model.columns[at].any(gate => gate.has(twin[0]) or gate.has(twin[1])) {
    expect hint(tab).starts_with("Placed without its twin, {twin},")
  } else {
    model.columns[at].push(twin)
    expect hint(tab).starts_with("Also placed its twin, {twin},")
  }
}

// The sea's tune is already playing when the first step is taken.
fn follow(steps: [Step]) {
  tab = open_tab("/")
  tab.store(:local, "song", `"cdab.abcd"`)
  tab.reload()
  var model = Link.early.model(), past = List<Model>(), future = List<Model>()
  var entries = List<Model>(), is_mirroring = false
  ask_the_sea(tab, model)
  for step in steps {
    (before, challenge) = (copy model, sea_tune(tab))
    match step {
      :ask_the_sea => ask_the_sea(tab, model)
      :listen => wait(700ms)
      :switch_mirror => {
        tab.click("Mirror")
        is_mirroring = not is_mirroring
      }
      :undo => retrace(tab, "Undo", edit model, edit past, edit future)
      :redo => retrace(tab, "Redo", edit model, edit future, edit past)
      else => {
        change(tab, edit model, step, is_mirroring)
        if model != before { (past, future) = (past + [before], []) }
      }
    }

    is_edit = step is :join(_, _, _) | :remove_column(_) | :insert_column(_) | :pack
    if is_edit and model != before and model.defeats().is_empty() { entries.push(model) }
    expect_stored_records(tab, entries)
    expect_board(tab, model)
    expect tab.is_checked("Mirror") == is_mirroring
    if step is not :ask_the_sea and challenge is some(tune) {
      stays = step != :adopt and model.tune == before.tune and model.is_defeated_by(tune)
      expect sea_tune(tab) == if stays { challenge } else { none }
    }
  }

  expect_book(tab, entries)
}

fn ask_the_sea(tab: BrowserTab, model: Model) {
  if model.defeats().is_empty() { return }
  tab.click(css("button.defeat"))
  expect sea_tune(tab) is not none and tab.is_visible("Stop")
}

fn retrace(
  tab: BrowserTab,
  button: Str,
  edit model: Model,
  edit from: List<Model>,
  edit to: List<Model>,
) {
  expect tab.is_disabled(button) == from.is_empty()
  next = from.pop() else return
  tab.click(button)
  to.push(replace(edit model, next))
}

fn random_step(edit dice: random.Rng) -> Step {
  (at, a, b) = (dice.below(6), dice.below(6), dice.below(6))
  match dice.below(18) {
    0 => :remove_column(at % 3)
    1 => :insert_column(at % 3)
    2 => :more_pieces
    3 => :fewer_pieces
    4 => :shuffle
    5 => :adopt
    6 => :open(Link.all[at % 3])
    7 | 8 => :undo
    9 => :redo
    10 => :listen
    11..=13 => :ask_the_sea
    else => :join(at, a, b)
  }
}

// A few long walks get deeper into the history than many short generated ones, in far less time.
test "the board agrees with a plain model, and the sea's tune defeats it, after any changes" {
  set_time_limit(120s)
  var dice = random.new(each(0..6)), steps = List<Step>()
  for _ in 0..40 { steps.push(random_step(edit dice)) }
  follow(steps)
}

// These stay near a layout that sorts, so that records are often set, tied and beaten.
fn step_near_records(edit dice: random.Rng) -> Step {
  match dice.below(12) {
    0 | 1 => :open(:whole)
    2 | 3 => :insert_column(dice.below(3))
    4 | 5 => :join(3 + dice.below(2), dice.below(4), dice.below(4))
    6 => :pack
    7 => :fewer_pieces
    8 => :shuffle
    else => random_step(edit dice)
  }
}

test "Pack and the records agree with a plain model, after any changes" {
  set_time_limit(120s)
  var dice = random.new(each(0..6)), steps: List<Step> = [:open(:crossed), :pack, :open(:whole)]
  for _ in 0..40 { steps.push(step_near_records(edit dice)) }
  follow(steps)
}

// These crowd the first columns, so that a twin is often there already or has no room.
fn step_with_mirror(edit dice: random.Rng) -> Step {
  match dice.below(10) {
    0 => :switch_mirror
    1..=5 => :join(dice.below(3), dice.below(6), dice.below(6))
    6 => step_near_records(edit dice)
    else => random_step(edit dice)
  }
}

test "Mirror agrees with a plain model, on odd and even numbers of lanes" {
  set_time_limit(120s)
  seed = each(0..6)
  var dice = random.new(seed), steps: List<Step> = [:switch_mirror]
  for _ in 0..seed % 3 { steps.push(:more_pieces) }
  for _ in 0..40 { steps.push(step_with_mirror(edit dice)) }
  follow(steps)
}

// The sea's first tune is 1 4 1 4, which the gate BC mends.
test "the sea's tune leaves with any edit, undo, redo, link or resizing that ends its defeat" {
  mend = Step.join(1, 1, 2)
  follow(
    each(
      [mend],
      [mend, :undo, :ask_the_sea, :redo],
      [mend, :join(1, 1, 2), :ask_the_sea, :undo],
      [:open(:crossed), :listen, :open(:whole)],
      [:more_pieces, :ask_the_sea, :undo, :ask_the_sea, :redo],
      [:fewer_pieces, :ask_the_sea, :undo, :ask_the_sea, :redo],
    )
  )
}

// These gates carry the palest piece up a lane at a time, and stop one lane short of the top.
test "the top lanes of the largest board take gates, and are drawn and judged like the others" {
  set_time_limit(120s)
  var model = Model { tune: [12, 1, 2, 3, 4, 5, 6, 7, 8, 9, 10, 11], columns: [] }
  for low in 0..10 { model.columns.push([lane_names[low..low + 2]]) }
  tab = open_tab("/#labcdefghijk.ab.bc.cd.de.ef.fg.gh.hi.ij.jk")
  expect_board(tab, model)
  expect tab.texts(css(".lane-names span")).join("") == lane_names
  expect outcome(tab) == "Your tune ends unsorted: lane K rings higher than lane L."
  expect tab.attribute(css("figure svg"), "viewBox") == "0 0 64 64"

  // Once KL has carried the palest piece to the top, IL has nothing left to do.
  join(tab, edit model, 10, 10, 11)
  join(tab, edit model, 11, 11, 8)
  join(tab, edit model, 11, 9, 10)
  expect_board(tab, model)
  expect gates(tab, 12, kind: ".idle") == "IL" and tab.count(css(".gate.idle")) == 1
  ask_the_sea(tab, model)
  expect_board(tab, model)
}
