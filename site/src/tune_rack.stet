// The first bar, whose pieces can be dragged into any order.
import extra/sortable
import ./glass { Glass }
import ./player
import ./studio

// The list runs down the page, and so from the top lane to the bottom one.
live from_top = studio.song.tune.reversed()

live rack =
  sortable.board([@from_top], piece => piece, piece => "piece {piece}", on.move: rearrange(value))

// A piece is in the hand from when it's pressed, which is a moment before it's lifted.
pub fn is_piece_held() -> Bool { @rack.is_pressed or @rack.holding is not none }

fn rearrange(move: sortable.Move<Int>) {
  var pieces = copy @from_top
  move.apply(edit pieces, piece => piece)
  studio.set_tune(pieces.reversed())
  player.ring(:chime(move.id))
}

pub view TuneRack() {
  <div class="rack" id="bar-0">
    <sortable.Column board={@rack} index={0} label="The tune, from the top lane down">
      view row(piece) {
        <Glass
          piece={piece}
          lanes={studio.lanes}
          is_ringing={player.is_at(0, studio.song.tune.find(piece))}
        />
      }
    </sortable.Column>
  </div>
}
