// The controls above the board.
import icons { Icon }
import ./studio

pub view Toolbar() {
  <div class="toolbar">
    <div class="group" role="group" aria-label="History">
      <IconButton
        label="Undo"
        icon={icons.undo_2}
        disabled={not studio.can_undo}
        on.click={studio.go_back()}
      />
      <IconButton
        label="Redo"
        icon={icons.redo_2}
        disabled={not studio.can_redo}
        on.click={studio.go_forward()}
      />
    </div>
  </div>
}

view IconButton(label: Str, icon: icons.Drawing, ...button) {
  <button class="ghost icon" aria-label={label} data-tip={label} ...><Icon name={icon}/></button>
}
