// The controls above the board.
import icons { Icon }
import ./icon_button { IconButton }
import ./layout_menu { LayoutMenu }
import ./pegs
import ./record_book { RecordsButton }
import ./rules/column { max_lanes }
import ./rules/layout { min_lanes }
import ./studio

pub view Toolbar() {
  <div class="toolbar">
    <PieceCount/>
    <ShuffleButton/>
    <PackButton/>
    <LayoutMenu/>
    <RecordsButton/>
    <MirrorSwitch/>
    <div class="group" role="group" aria-label="History">
      <IconButton
        label="Undo"
        icon={icons.undo_2}
        disabled={not studio.can_undo}
        on.click={studio.go_back()}
      />
      <IconButton
        label="Redo"
        icon={icons.redo_2}
        disabled={not studio.can_redo}
        on.click={studio.go_forward()}
      />
    </div>
  </div>
}

// A browser goes on clicking for as long as Enter is held, and each shuffle is a step of Undo.
view ShuffleButton() {
  <button
    class="ghost"
    on.click={studio.shuffle()}
    on.keydown.enter={if event.repeat { event.prevent_default() }}
  >
    <Icon name={icons.shuffle}/>"Shuffle"
  </button>
}

// Pressing it makes it unavailable, and with `disabled` it would then lose the focus.
view PackButton() {
  <button
    class="ghost"
    aria-disabled={not studio.can_pack}
    data-tip="Slide every gate as far left as it can go"
    on.click={studio.pack()}
  >
    <Icon name={icons.arrow_left_to_line}/>"Pack"
  </button>
}

// A browser flips a switch only by Space, and Enter works every other control here.
view MirrorSwitch() {
  <label class="mirror" data-tip="Place and remove each gate with its twin">
    <input
      type="checkbox"
      role="switch"
      checked={pegs.is_mirroring}
      on.change={pegs.set_mirroring(checked)}
      on.keydown.enter={if not event.repeat { pegs.set_mirroring(not pegs.is_mirroring) }}
    />
    "Mirror"
  </label>
}

view PieceCount() {
  <div class="group" role="group" aria-label="Pieces of glass">
    <IconButton
      label="Fewer pieces"
      icon={icons.minus}
      disabled={studio.lanes == min_lanes}
      on.click={studio.set_lanes(studio.lanes - 1)}
    />
    <output class="piece-count">"{studio.lanes} pieces"</output>
    <IconButton
      label="More pieces"
      icon={icons.plus}
      disabled={studio.lanes == max_lanes}
      on.click={studio.set_lanes(studio.lanes + 1)}
    />
  </div>
}
