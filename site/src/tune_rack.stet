// The first bar, whose pieces can be dragged into any order.
import extra/sortable { Sortable }
import ./glass { Glass }
import ./player
import ./studio

// The list runs down the page, and so from the top lane to the bottom one.
live from_top = studio.song.tune.reversed()

fn rearrange(move: sortable.Move<Int>) {
  var pieces = copy @from_top
  move.apply(edit pieces, piece => piece)
  studio.set_tune(pieces.reversed())
  player.ring(:chime(move.id))
}

pub view TuneRack() {
  <div class="rack" id="bar-0">
    <Sortable
      items={@from_top}
      id={piece => piece}
      name={piece => "piece {piece}"}
      label="The tune, from the top lane down"
      on.move={rearrange(value)}
    >
      view row(piece) {
        <Glass
          piece={piece}
          lanes={studio.lanes}
          is_ringing={player.is_at(0, studio.song.tune.find(piece))}
        />
      }
    </Sortable>
  </div>
}
