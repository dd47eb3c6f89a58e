// The explanation below the board.
import widgets/shortcuts
import ./keys

pub view Guide() {
  <div class="guide">
    <section>
      <h2>"The glass"</h2>
      <p>
        "Deep green rings lowest and white rings highest. Each stack of glass is a bar, played from "
        "lane A upward. Drag the pieces of the first stack to write your own tune."
      </p>
    </section>
    <section>
      <h2>"The gates"</h2>
      <p>
        "A gate compares the pieces in its two lanes. If the paler one is below, it swaps them with "
        "a click. Pieces that stay put hum on as the refrain. A lane can use only one gate in each column."
      </p>
    </section>
    <section>
      <h2>"Mirror, for twins"</h2>
      <p>
        "A gate’s twin is its reflection from top to bottom, in the same column. With 8 pieces, the "
        "gates AB and GH are twins. While Mirror is on, placing or removing a gate does the "
        "same to its twin, and one Undo takes back both. If a twin’s lane is taken, your gate goes in "
        "alone. Moving an end moves only that gate."
      </p>
    </section>
    <section>
      <h2>"The sea’s test"</h2>
      <p>
        "Twelve pieces make 479,001,600 tunes, but the sea need only try the 4,096 made of green and "
        "white. If a tune ends with a pale piece under a deeper one, bleach that piece and all the paler "
        "ones white, and stain the rest green. The gates go wrong in the same place."
      </p>
    </section>
    <section class="keys">
      <h2>"Keys"</h2>
      <shortcuts.Sheet commands={keys.commands}/>
      <p>"The arrows move between pegs, and Enter picks one."</p>
    </section>
  </div>
}
