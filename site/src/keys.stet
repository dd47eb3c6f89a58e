// The keyboard shortcuts.
import widgets/shortcuts { Command, Listener }
import ./pegboard
import ./player
import ./pressing
import ./studio

pub type Shortcut = play | defeat | shuffle | ring | mute | undo | redo

pub const commands: List<Command<Shortcut>> = [
  Command { id: :play, label: "Play or stop", keys: "p" },
  Command { id: :defeat, label: "Play a tune that defeats it", keys: "d" },
  Command { id: :shuffle, label: "Shuffle the tune", keys: "s" },
  Command { id: :ring, label: "Ring the piece before this peg", keys: "r" },
  Command { id: :mute, label: "Mute", keys: "m" },
  Command { id: :undo, label: "Undo", keys: "mod+z" },
  Command { id: :redo, label: "Redo", keys: "mod+shift+z" },
]

var listener = Listener()

pub fn press(event: KeyEvent) {
  if event.key == "Escape" { pressing.cancel() }
  shortcut = @listener.press(event, commands) else return

  // A held key would make a switch flicker, and its shuffles would crowd all else out of Undo.
  if event.repeat and shortcut is not :undo | :redo | :defeat { return }
  match shortcut {
    :play => player.toggle_playing()
    :defeat => player.play_next_challenge()
    :shuffle => studio.shuffle()
    :ring => pegboard.ring_piece()
    :mute => player.toggle_muted()
    :undo => studio.go_back()
    :redo => studio.go_forward()
  }
}
