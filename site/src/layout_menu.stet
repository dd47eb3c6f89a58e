// The menu of ready-made layouts, and of the saved songs that aren't on the board.
import icons { Icon }
import widgets/dialog
import widgets/menus
import widgets/toasts
import ./rules/layout { Layout }
import ./rules/measure { size_of }
import ./rules/patterns { Pattern }
import ./rules/song { Song }
import ./saving { Work }
import ./studio

// Every gate of the smallest layout is needed, so there's always something to mend.
fn set_puzzle() {
  var layout = Pattern.smooth.layout(studio.lanes)
  for _ in 0..max(studio.lanes / 4, 1) {
    columns = List
      .filled_by(layout.columns.size, at => at)
      .filter(at => not layout.columns[at].gates.is_empty())
    at = columns[Random.below(columns.size)]
    gate = layout.columns[at].gates[Random.below(layout.columns[at].gates.size)]
    layout.remove_gate(at, gate.low)
  }

  studio.open_layout(layout)
}

pub view LayoutMenu() {
  <menus.Menu class="ghost">
    view label() { <Icon name={icons.shell}/>"Layouts" }
    <menus.MenuItem on.click={studio.open_layout(Layout(studio.lanes))}>
      <Choice title="Bare sand" note="Start with no gates"/>
    </menus.MenuItem>
    <menus.MenuItem on.click={set_puzzle()}>
      <Choice title="After the storm" note="A puzzle: mend what washed away"/>
    </menus.MenuItem>
    <hr/>
    for pattern in Pattern.all {
      <menus.MenuItem on.click={studio.open_layout(pattern.layout(studio.lanes))}>
        <Choice title={pattern.title} note={pattern.note}/>
      </menus.MenuItem>
    }
    <SavedSongs/>
  </menus.Menu>
}

view SavedSongs() {
  live others = saving.works.filter(work => work != studio.work)

  if not @others.is_empty() { <hr/> }
  for at, work in @others key at {
    (tune, size) = (tune_of(work.song), size_of(work.song.layout))
    state = if saving.is_saved(work) { "Saved" } else { "Not saved," }
    <div class="saved" role="group">
      <menus.MenuItem on.click={studio.open(work)}>
        <Choice title="Your song {tune}" note="{state} with {size}"/>
      </menus.MenuItem>
      <menus.MenuItem
        class="delete"
        aria-label="Delete your song {tune}, with {size}"
        on.click={ask_to_delete(work)}
      >
        <Icon name={icons.trash_2}/>
      </menus.MenuItem>
    </div>
  }
}

action ask_to_delete(work: Work) {
  skip if running

  is_sure = await dialog.confirm(
    "Delete your song {tune_of(work.song)}?",
    detail: "It has {size_of(work.song.layout)}.",
    accept: "Delete",
    decline: "Keep it",
    is_destructive: true,
  )
  if is_sure and not saving.delete(work) {
    toasts.show("Nothing was deleted, since another tab has changed or deleted that song.")
  }
}

fn tune_of(song: Song) -> Text { song.tune.map(piece => "{piece}").join(" ") }

view Choice(title: Str, note: Str) {
  <span class="choice"><b>{title}</b>" "<small>{note}</small></span>
}
