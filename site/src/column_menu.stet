// The heading of a column, which opens a menu of things to do with it.
import icons { Icon }
import widgets/menus
import ./player
import ./studio

fn insert_before(at: Int) {
  var layout = copy studio.layout
  layout.insert_column(at)
  studio.edit_layout(layout)
}

fn remove(at: Int) {
  var layout = copy studio.layout
  layout.remove_column(at)
  studio.edit_layout(layout)
}

pub view ColumnMenu(at: Int) {
  <menus.Menu class="ghost small heading" aria-label="Options for column {at + 1}">
    view label() { "{at + 1}" <Icon name={icons.chevron_down}/> }
    <menus.MenuItem on.click={player.play(at + 1)}>"Play from here"</menus.MenuItem>
    <menus.MenuItem disabled={studio.layout.is_full()} on.click={insert_before(at)}>
      "Insert a column before"
    </menus.MenuItem>
    <menus.MenuItem on.click={remove(at)}>"Remove this column"</menus.MenuItem>
  </menus.Menu>
}
