# Sea Glass Sorting Song

Place swapping gates along lanes of tuned sea glass, and hear a jumbled melody move stage by stage
toward a rising scale. It's a sorting network that you can listen to, and every sound is synthesized
in the page.

It's written in Stet. Stet's pages are experimental, and this one has only been tried in Chromium.

    stet run --watch       # serves it at http://127.0.0.1:8080 (needs Node 22.15 or later)
    stet test              # runs the tests, some of them in Chromium
    stet test --scripts    # also runs the scripts that drive the built page
    stet prove             # proves the claims
    stet release           # writes the site to site/dist

## How to use it

- **Play.** Each stack of glass is a bar, played from lane A upward. Deep green is lowest and white
  is highest. A swap clicks, and a piece that stayed in its lane hums as the refrain. To hear one
  piece, click it in a later bar, or press R on the peg after it.
- **Arrange the tune** by dragging the first stack, or shuffle it. There can be 2 to 12 pieces.
- **Place a gate** by picking two pegs in one column, or by dragging between them. Pick a gate's end
  to remove it, or drag the end to move it. A column's number opens its menu. There can be 24 columns.
- **Mirror** is a switch for layouts that look the same upside down. While it's on, each gate that
  you place or remove takes its twin in the other half with it, and the hint line names the twin.
- **Read the verdict.** The page tries every tune of green and white after each change to the gates.
  If your tune came out sorted but another wouldn't, the sea goes on to play that one, unless Repeat
  is on. You can also ask for one at any time, and take it up in full color.
- **Layouts** has four classic networks, an empty board and a puzzle. "Add a gate for me" helps with
  any of them, though it won't always reach the fewest gates.
- **Make it smaller.** The verdict counts gates and columns, against the fewest that can sort. Pack
  slides every gate as far left as it can go. Arrows at the board's edges show when there's more of it.
- **Records** is a book of your best layouts for each number of pieces, with a star on each that
  reaches its goal. From it you can open a record, start any size, or forget a size's records.
- **Keep it.** The tune and gates are saved in the browser, and fit in a link. The sound can be saved
  as a WAV file.
- **Other songs.** The saved songs that aren't on the board wait at the end of Layouts, with the one
  that you changed last first. The bin beside each deletes it.

The first layout is one gate short. See if you can hear where.

## Rules and limits

These must always hold:

- **A saved song is replaced only by a change that you make to that very song, and disappears only
  when you delete it.**
- **A song that the page calls saved is stored just as it's described, and a failed save never stops
  a later one that has room.**
- **The sea answers by itself only a song that you've just heard come out sorted.**
- **The sea never takes the board by itself while you're holding a piece.**
- **A drag changes no gate outside the column where it began.**
- **Packing never changes the last bar of any tune.**
- **With Mirror on, placing or removing a gate never changes any gate but that one and its twin.
  With it off, only that one changes.**
- **One Undo takes back all that one placing or removing did.**
- **Every record shown sorts every tune, and has the counts shown.**
- **A record is replaced only by a better one, and disappears only when you forget it.**

Songs:

- Two songs stay two, even while they're identical, and a change, Undo or Redo affects only its own.
  If two tabs change the same song, both results are kept, and they're two songs from then on.
- A link that exactly matches a saved song opens that song, or the one changed last if several
  match. That means the same tune, and the same gates in each column. Any other link opens a new
  song, which is saved once you change it. Reloading an address that has a link goes by the same
  rule. So if you choose a layout that's identical to a saved song and then reload, you're on the
  saved song.
- Each of the six ready-made choices in Layouts opens a new song with your tune, which is saved only
  once you change it. A reload still shows it, and Undo returns to the song that you left. Choosing
  the layout that's already on the board does nothing. Shuffle and the number of pieces change the
  same song.
- Saved songs have no names. Each one that Layouts offers can be deleted, and the page asks first.
  That leaves the board and every other song alone. If a deleted song is still on the board in
  another tab, or Undo brings it there, changing it saves it anew. One that another tab changes
  while the page is asking isn't deleted.
- With no link, the page opens with the saved song that was changed last, or the first song if
  there's none.
- Undo keeps 200 steps, and doesn't outlast a reload.
- A save needn't outlast a crash. A browser that's killed can lose the last minute of changes.
- A browser has no lock on its storage, so if two tabs save within a few milliseconds, one change
  can be lost.

When the storage is full:

- A change or a deletion that finds no room waits in its tab. Each failed save brings up a warning,
  even if the last was dismissed. Layouts lists a waiting song first, marked "Not saved", in place of
  its stored self.
- The tab's next change or deletion that has room is stored first, and then each waiting one that
  fits. A song that waited counts as changed when it's stored, just before the one on the board.
- What other tabs did meanwhile stands. If one changed a song that was waiting, both results are
  kept. If one deleted it, the waiting song is saved anew.
- If you'd opened a song twice before it had to wait, undoing all the way back to the first time can
  show it as a separate song. Changing that saves it anew, and loses nothing.
- What's waiting doesn't outlast a reload, but the address keeps the song that's on the board.

Pegs:

- A press that never leaves its peg is a pick, however long it lasts. Once it has left, it's a drag,
  and one that comes back changes no gate. Nor does a press that scrolls the page or is cancelled,
  whether by Escape, by the browser or by a change to the song.
- The first finger on the pegs has them to itself until it lifts, and so does a mouse. Its drag
  finishes as if it were alone, and any other that lands on a peg meanwhile does nothing.

Mirror:

- A gate's twin is its reflection from top to bottom, in the same column. With 8 pieces, AB and GH
  are twins, and AH is its own.
- While Mirror is on, placing a gate also places its twin, unless that's already there or has no
  room. Removing a gate also removes its twin, if that's there. The two are one change to the song,
  and only the finished result can set a record.
- A twin has no room if one of its lanes has another gate in that column, as when your own gate ends
  on the middle lane. Then your gate goes in alone, and the hint says which lane was taken.
- The hint names a twin that was placed, was removed or had no room, until the song changes again or
  a peg is pressed or dragged.
- Moving a gate's end, "Add a gate for me", Pack and the column menus take no notice of Mirror.
- Mirror is off when the page loads, and stays as you set it when you open another song. Switching
  it changes no song, and isn't a step of Undo.

Columns and packing:

- Empty columns count, and New doesn't. The fewest gates and the fewest columns are separate goals,
  and one layout may not be able to reach both.
- Pack takes the gates from left to right. Each goes just after the last column in which an earlier
  gate now uses either of its lanes, or else in column 1. Empty columns go, and dashed gates stay.
  It's one change to the same song, and is unavailable when it would change nothing.

Records:

- Each number of pieces has two: fewest gates, where a tie goes to fewer columns, and fewest
  columns, where a tie goes to fewer gates. If both counts tie, the old record stays. A record keeps
  its layout and your own tune as it was then, never the sea's.
- **A record is set only when you place, move or remove a gate, insert or remove a column, or pack,
  and the result sorts every tune.** Nothing else sets one: not "Add a gate for me", Undo, Redo,
  changing the tune or the number of pieces, or opening anything. The page can't know whose idea a
  layout was, so your edit to a ready-made layout or a friend's link counts.
- Opening a record, or starting a size with no gates and a falling tune, opens a new song, as a
  ready-made layout does. If the board already has that tune and those gates, it stays the same
  song. If the sea's tune was on the board, it makes way.
- The book opens with the board's size in view.
- Forgetting takes both records of one size, and the page asks first. Undo doesn't bring them back.
  If another tab changes them while the page is asking, neither is forgotten.
- Records aren't saved songs, so changing, undoing or deleting a song leaves them alone. They
  outlast a reload and tabs share them, within the limits on storage above.
- If a record can't be stored, the page says so, and the book keeps what it had. A stored record
  that's damaged, or doesn't sort, counts as absent and spoils no other.

The sea and the suggestions:

- The sea plays a defeat when asked, or after your tune has played through and come out sorted. An
  edit plays no defeat, and nor does Repeat.
- If the song changes or another is opened once the last chord has sounded, playing just ends, even
  if you undo that at once. The sea doesn't answer, and a tune of its own that was already on the
  board stays for as long as it defeats the gates. With Repeat on, playing goes on as usual.
- An earlier change is heard in the song that's playing. If it skips the last chord, as Fewer pieces
  can, the sea doesn't answer.
- If you're holding a piece when the song ends, by keyboard or pointer, the song just ends, and the
  sea doesn't answer that time. A piece that you've clicked is held until you put it down or press
  Escape.
- A suggested gate may add red grains on the way to a layout that sorts.

High contrast:

- With the system's contrast colors on, the board, its legend and the grains keep their own colors
  and ground, since their shades have meaning. The rest of the page takes the system's.

## What's proved and what's tested

These rules are **proved**, for every layout and tune. Most are in site/src/rules.

The proofs cover what each rule works out. That a control uses the right rule, that the answer is
drawn or heard, and that **the browser really keeps a song or a record** are only tested. A panic,
which stops the change that you were making, is ruled out only where the table says so.

| Rule | Where |
|-|-|
| Every bar contains exactly the same pieces of glass as the tune. | `Layout.bars`, `Showing.bars` |
| Your own tune always has one of each piece. Changing their number keeps the order of those that stay, and can't panic. | `Song`, `Song.with_lanes` |
| No lane uses two gates in one column. | `Column` |
| A gate leaves its deeper piece in its lower lane, and a lane with no gate keeps its piece. | `Column.next_bar` |
| A gate is refused just when one of its lanes is taken, or the board has no such place. With Mirror off, placing or removing one changes no other gate. | `Layout.place`, `append`, `remove_gate` |
| Mirror makes no difference to which gates are refused. Placing a gate also places its twin, if that has room, and removing a gate also removes its twin. No other gate changes, the hint is given the right twin and lane, and neither step can panic. | `mirror.place`, `mirror.remove` |
| Inserting or removing a column leaves the others as they were. Removing lanes takes only their gates, and any column that this empties. | `Layout.insert_column`, `remove_column`, `with_lanes` |
| The verdict tries every tune of green and white, and lists exactly those that come out unsorted. | `judge` |
| The verdict says that a layout sorts every tune just when it does, in any colors. This is the zero-one principle. | `judge`, two_color.stet |
| Whenever a layout can be defeated, the sea has a tune to play on it. | `challenge.next`, `Showing.set_challenge` |
| The sea's tune always defeats the layout that's on the board with it. After a change to the song, it stays just when it still defeats the layout and your own tune is the same. | `Showing`, `Showing.set_song` |
| In full color, the sea's tune has one of each piece, with the paler ones where it had white, and still comes out unsorted. Recoloring it can't panic. | `in_full_color`, `Showing.adopted` |
| A gate is dashed just when no tune of green and white makes it swap, and then no other tune does either. | `idle_gates`, bit_bars.stet |
| A suggested gate has a free place to go. That one is found, and that it helps, are only tested. | `suggest` |
| Packing never changes the last bar of any tune. It keeps the number of gates, adds no column, leaves none empty, and can't panic. That each gate goes as far left as it can is only tested. | `pack` |
| Every record sorts every tune, even one that's read from storage, and any layout that sorts can be a record. That a good record is read back, and not taken for a damaged one, is only tested. | `Record`, `Record.of` |
| For fewest gates, a layout beats the record just when it has fewer gates, or as many in fewer columns. Fewest columns goes the other way round. If there's no record yet, any layout that sorts wins. | `Record.beats` |
| On each beat, a piece that moved chimes, one that stayed is the refrain, and a swap clicks once. The last bar resolves if it's sorted, and clashes if it isn't. | `score.sounds_at`, `Column.next_bar` |
| Saving a change puts that song first in the list, in place of its old self. Deleting takes out just one song. Every other stays, in order, even if it's identical. That the page picks the right song to replace or delete is only tested. | `Collection.save`, `remove` |
| Making a change that had to wait takes out only that song's old self, and brings no other song back. That the page keeps the change and tries it again is only tested. | `Collection.apply` |

Three more are proved of the page itself, and so rely on Stet's experimental model of a page:

| Rule | Where |
|-|-|
| A new record is stored only if it beats the one that the page has just read. That it's read from and stored in the right place is only tested. | `records.enter` |
| Delete and Forget act only after you've answered yes to a question. That the question names the right song or records, and that nothing else removes any, are only tested. | app.stet |
| Whatever the speaker sends to the synthesizer is what it was asked to play. That it sends anything is only tested. | `play_aloud` |

Two rules are **checked at run time**, and would stop just that one change: that a shuffled, dragged
or falling tune has one of each piece, and that a new layout has as many lanes as the tune. Many
indexes are checked as the page runs too, and `stet review --guards` lists them.

The rest is **only tested**:

- That the page draws those bars, gates, dashes and that verdict. Page tests read back the glass,
  gates, staves, figures and notes.
- That the controls, undo, redo and links make the right change. board_model.tests takes random
  steps on up to six lanes while the song plays, and compares the page with a plain model after each.
  One fixed case does the same on twelve. Dragging has examples of its own.
- That a drag keeps to its column, and that a slow or slipping press picks once. pressing.tests makes
  random drags in Chromium, each alone and then with a second finger or a mouse, and compares random
  presses with the keyboard's. No real touch screen has been tried.
- That the switch decides which rule is used, that a gate and its twin are one step of Undo and one
  try at a record, and that the hint names the twin. board_model.tests follows Mirror too, and
  mirroring.tests has the examples.
- That the page changes or deletes the right song, and opens those that older versions saved.
  saving_model.tests has two tabs take turns at changes, links, a layout, deleting, undo, redo and
  reloads, often among identical songs. It also checks that one tab's address leads to its song,
  through Back and Forward.
- That a song called saved is stored, that a failed save warns, and that waiting songs are stored
  later. The same model fills and empties the storage, and waiting.tests has the examples.
  test/quota.mjs uses Chromium's real limit, with room for one song and not for another.
- That just your edits set records, that nothing but forgetting removes one, and that the book shows
  each with its counts, star and total. board_model.tests follows the records too. records.tests,
  record_book.tests and forgetting.tests add two tabs, full storage and damaged records.
- That twelve pieces fit 1366 by 768, that the toolbar and the book fit a phone, that the book opens
  at the board's size, that the board's edges are marked, and that gates stand clear of free pegs.
  These are measured in Chromium.
- That the board can be read in high contrast. test/contrast.mjs compares pictures of it in Chromium's
  light and dark contrast colors with one in ordinary colors.
- That the sea answers only what was heard to come out sorted. ending.tests changes the song in seven
  ways, before and during the last chord.
- That the sea doesn't answer while a piece is held. holding.tests tries a key, a mouse and a finger.
- That the player takes each beat in turn and in time, answers a lucky tune, and stops when the sea's
  tune is mended.
- The sound. Tests check the tones of each voice, and measure pitches, clicks and the refrain in the
  saved file. test/listen.mjs measures them in what the built page plays aloud, with a stand-in for
  the audio device and the clock. No test hears a real loudspeaker, and nobody has yet judged it by ear.
- That a song reads back from its link as it was written. Whatever is read keeps the proved rules.
- The ready-made layouts, which are judged at every size, and that suggested gates go on until
  the layout sorts everything or the board is full.

The figures for fewest gates and fewest columns are published results. Tests show that each can be
reached, and nothing here shows that it can't be beaten.

## The code

site/src/rules has the rules and their proofs, and site/src/sound has the score and the synthesizer.
Beside them, studio.stet, saving.stet, records.stet, pegs.stet and player.stet hold the state, and
most other files are views.

The page uses Stet's look, icons, menus, dialog, toasts, tooltips, shortcuts, extra/undo,
extra/data_table, and extra/sortable with its dragging. It leaves four parts that might have fit.
extra/zoomable pans by dragging, which on this board places gates, so the board scrolls sideways
instead. widgets/list_keys moves along one list, and the pegs are a grid. `storage.records` loads and
saves a moment later, but an edit has to be compared with the stored record at once, so each record
is a song's text under a plain key, such as "record/8/gates". The warning of a failed save is drawn
by the page, since a slot's own notice stays dismissed, and a plain toast can't be taken down once
the song is stored.
