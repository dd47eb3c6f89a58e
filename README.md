# Sea Glass Sorting Song

Place swapping gates along lanes of tuned sea glass, and hear a jumbled melody move stage by stage
toward a rising scale. It's a sorting network that you can listen to, and every sound is synthesized
in the page.

It's written in Stet. Stet's pages are experimental, and this one has only been tried in Chromium.

    stet run --watch    # serves it at http://127.0.0.1:8080 (needs Node 22.15 or later)
    stet test           # runs the tests, some of them in Chromium
    stet prove          # proves the claims
    stet release        # writes the site to site/dist

## How to use it

- **Play.** Each stack of glass is a bar, played from lane A upward. Deep green is lowest and white
  is highest. A swap clicks, and a piece that stayed in its lane hums as the refrain.
- **Arrange the tune** by dragging the first stack, or shuffle it. There can be 2 to 12 pieces.
- **Place a gate** by picking two pegs in one column, or by dragging between them. Pick a gate's end
  to remove it, or drag the end to move it. A column's number opens its menu. There can be 24 columns.
- **Read the verdict.** The page tries every tune of green and white after each change to the gates.
  If your tune came out sorted but another wouldn't, the sea goes on to play that one, unless Repeat
  is on. You can also ask for one at any time, and take it up in full color.
- **Layouts** has four classic networks, an empty board and a puzzle. "Add a gate for me" helps with
  any of them, though it won't always reach the fewest gates.
- **Keep it.** The tune and gates are saved in the browser, and fit in a link. Opening a link doesn't
  replace what's saved until you change something. The sound can be saved as a WAV file.

The first layout is one gate short. See if you can hear where.

## The rules that it keeps

These are **proved** of the code in site/src/rules, for every layout and tune:

| Rule | Where |
|-|-|
| Every bar contains exactly the same pieces of glass as the tune. | `Layout.bars` |
| No lane uses two gates in one column. A column refuses a gate just when that would break this. | `Column`, `Column.add` |
| A gate leaves its deeper piece in its lower lane, and a lane with no gate keeps its piece. | `Column.next_bar` |
| The verdict tries all 2ⁿ two-color tunes, and lists exactly those that come out unsorted. | `judge` |
| If it lists none, the layout sorts every tune, in any colors. This is the zero-one principle. | `judge`, two_color.stet |
| A counterexample really comes out unsorted, and still does in full color. | `judge`, `challenge.next`, `in_full_color` |

The rest is **only tested**:

- That the page draws and plays those bars and that verdict, and takes a counterexample off the board
  once it's been mended. Page tests read back the glass, gates, staves, figures and notes.
- The sound. One test renders a song with the real synthesizer and measures each note's pitch. Nobody
  has yet judged it by ear.
- That a counterexample in full color has one of each piece, which is also checked on every use.
- Placing, dragging, undo, saving and links.
- The ready-made layouts, which are judged at every size, the suggested gates and the dashed ones.

The "fewest gates" figures are published results. Tests show that each can be reached, and nothing
here shows that it can't be beaten.

## The code

site/src/rules has the rules and their proofs, and site/src/sound has the score and the synthesizer.
Beside them, studio.stet, pegs.stet and player.stet hold the state, and most other files are views.

The page uses Stet's look, icons, menus, toasts, tooltips, shortcuts, extra/undo, and extra/sortable
with its dragging. It leaves two parts that might have fit. extra/zoomable pans by dragging, which on
this board places gates, so the board scrolls sideways instead. widgets/list_keys moves along one
list, and the pegs are a grid.
