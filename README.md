# Sea Glass Sorting Song

This page is a sorting network that you can listen to. A tune is a stack of sea glass, with one piece
in each lane. Deep green rings lowest, and white rings highest. A gate joins two lanes, and swaps their
pieces if they're out of order. Each column of gates makes the next bar of the song, in which a swap
clicks and a piece that stayed hums as the refrain.

Your job is to lay out gates that turn every tune into a rising scale. The page tells you whether
you've done it, and if you haven't, the sea plays a tune that defeats your layout.

## Running it

The page is written in Stet, and needs Node 22.15 or later. Stet's pages are experimental, and this
one has only been tried in Chromium.

    stet run --watch       # serves it at http://127.0.0.1:8080
    stet prove             # proves the claims
    stet test --scripts    # runs the tests, and the scripts that drive the built page
    stet release           # writes the site to site/dist

## Mending a layout

1. Open <http://127.0.0.1:8080/#cdab.abcd.acbd>. This link holds the tune 3 4 1 2, from lane A
   upward, and two columns of gates. The first has AB and CD, and the second has AC and BD.
2. Read the verdict beside the board. It says "The sea can defeat it", since 4 of the 16 tunes of
   green and white come out unsorted.
3. Press "Play my tune". Yours is lucky, and ends as 1 2 3 4. The sea then answers with 1 4 1 4,
   which ends with lane B higher than lane C.
4. In the column headed New, click the peg on lane B and then the one on lane C, to place a gate.
5. The verdict now says "It sorts every tune". You've used 5 gates in 3 columns, which is the fewest
   of each that can sort four pieces.

On your first visit with no link, you get a layout for eight pieces that's also one gate short. There's
more to try:

- You can drag the first stack into a tune of your own, or shuffle it. To hear one piece, click it in
  a later bar, or press R on the peg after it.
- You can also place a gate by dragging between two pegs. Pick a gate's end to remove it, or drag the
  end to move it. A column's number opens its menu, and Pack slides the gates to the left.
- You can ask for a tune that defeats your layout at any time, or pick one from the verdict's red
  grains, and then take it up in full color.
- Mirror places and removes gates in pairs, for layouts that look the same upside down.
- Layouts has four classic networks, an empty board, a puzzle and your other saved songs. Records is
  a book of your best layouts, with a star on each that reaches its goal.
- Your tune and gates are saved in the browser, and fit in a link. The page synthesizes every sound,
  and can save the song as a WAV file.

## What's proved, and what's only tested

These are proved for every layout and tune, in site/src/rules:

- **The bars.** Every bar has exactly the same pieces as the tune. A gate leaves its deeper piece in
  its lower lane, and a lane with no gate keeps its piece. Your own tune has one of each piece, and
  changing their number keeps the order of those that stay.
- **The verdict.** It tries every tune of green and white, and lists exactly those that come out
  unsorted. It says that a layout sorts every tune just when it does, in any colors. A gate is dashed
  just when no tune of green and white makes it swap, and then no other tune does either.
- **The sea.** It has a tune for any layout that can be defeated, and its tune always defeats the
  layout that's on the board. After a change, that tune stays just when it still wins and your own is
  the same. In full color it has one of each piece, with the paler ones where it had white, and still
  comes out unsorted.
- **Edits.** No lane uses two gates in one column. A gate is refused just when one of its lanes is
  taken, or the board has no such place. Placing or removing one changes no other, except that Mirror
  places its twin if that has room, or removes it, and reports the right twin and lane. Inserting or
  removing a column leaves the others alone. Removing lanes takes only their gates, and any column
  that this empties. A suggested gate has a free place to go.
- **Packing.** It never changes the last bar of any tune. It keeps the number of gates, adds no
  column and leaves none empty.
- **Records.** Every record sorts every tune, even one that's read from storage, and any layout that
  sorts can be one. A layout beats the record for gates just when it has fewer gates, or as many in
  fewer columns, and the record for columns goes the other way round.
- **The list of saved songs.** A change puts its song first, in place of its old self, and a deletion
  takes out just one song. Every other stays in order, even if it's identical, and none comes back.
- **The score,** in site/src/sound. A piece that moved chimes, one that stayed is the refrain, and a
  swap clicks once. The last bar resolves if it's sorted, and clashes if it isn't.

Three more proofs rely on Stet's experimental model of a page. A record is stored only if it beats the
one that was just read. Delete and Forget act only after you've answered yes to a question. Whatever
the speaker sends to the synthesizer is what it was asked to play.

A panic would stop just the change that you were making. It's proved not to happen in the rules for
changing the number of pieces, recoloring the sea's tune, Mirror and packing. The page checks as it
runs that a shuffled, dragged or falling tune has one of each piece, and that a new layout has as many
lanes as the tune. It checks many indexes too, and `stet review --guards` lists them.

The proofs cover what each rule works out, and **everything else is only tested**:

- Only tests show that each control uses the right rule, and that its answer is drawn and heard. That
  includes presses and drags, Undo, links, the hint, when the sea answers, and how the page looks.
- Only tests show that the browser really keeps your songs and records and reads them back, that the
  page changes or deletes the right one, and that it retries a change that had to wait.
- Only tests show that Pack moves each gate as far as it can go, that a suggestion is found and helps,
  and that the four classic networks sort.

The goals for fewest gates and fewest columns are published results. Tests reach each of them, but
nothing here shows that they can't be beaten. The sound has been measured, but nobody has judged it by
ear, and no real touch screen has been tried.

## Rules

Those in bold must always hold.

### Gates and columns

- The board has 2 to 12 pieces, and up to 24 columns. Empty columns count, and New doesn't. Arrows at
  its edges show when there's more of it.
- A press that never leaves its peg is a pick, however long it lasts. Once it has left, it's a drag.
  No gate is changed by a drag that comes back, or by a press that scrolls the page or is cancelled,
  whether by Escape, by the browser or by a change to the song.
- **A drag changes no gate outside the column where it began.** The first finger or mouse on the pegs
  has them to itself until it lifts, and any other does nothing there.
- A gate's twin is its reflection from top to bottom, in the same column. With 8 pieces, AB and GH
  are twins, and AH is its own. While Mirror is on, placing a gate also places its twin, unless that's
  already there or has no room, and removing a gate also removes its twin.
- **Placing or removing a gate changes no other, apart from its twin while Mirror is on, and one Undo
  takes back all that it did.** Only the finished result can set a record. No other edit takes notice
  of Mirror.
- A twin has no room if one of its lanes has another gate in that column, as when your gate ends on
  the middle lane. Then your gate goes in alone, and the hint says which lane was taken.
- The hint names a twin that was placed, was removed or had no room, until the song changes or a peg
  is picked or dragged. It names a suggested gate whenever that song is on the board, even after Undo
  and Redo, until a peg is picked.
- Mirror is off when the page loads, and stays as you set it from song to song. Switching it changes
  no song, and isn't a step of Undo.
- **Packing never changes the last bar of any tune.** It takes the gates from left to right, and puts
  each just after the last column in which an earlier gate now uses either of its lanes, or else in
  column 1. Empty columns go, and dashed gates stay. It's unavailable when it would change nothing.
- "Add a gate for me" leads toward a layout that sorts. It may add red grains to the verdict on the
  way, and won't always reach the fewest gates.
- With the system's contrast colors on, the board, its legend and the grains keep their own colors
  and ground, since their shades have meaning. The rest of the page takes the system's.

### Playing

- **The sea answers by itself only a song that you've just heard come out sorted, and never while
  you're holding a piece.** An edit brings no answer. Nor does a song that's on Repeat, or one whose
  last chord was skipped by a change such as Fewer pieces. If you're holding a piece, the song just
  ends. A piece that you've clicked is held until you put it down or press Escape.
- A change before the last chord is heard in the song that's playing. After that chord, changing the
  song or opening another ends the playing unless Repeat is on, even if you undo it at once. A tune of
  the sea's that's on the board then stays for as long as it defeats the gates.

### Songs

- **A saved song is replaced only by a change that you make to that very song, and disappears only
  when you delete it.** Two songs stay two, even while they're identical. If two tabs change the same
  song, both results are kept, as two songs.
- An edit, Pack, Shuffle and the number of pieces each change the song that's on the board, in one
  step of Undo. Undo keeps 200 steps, until a reload.
- A ready-made layout opens as a new song with your tune. So does a record, with its own tune, and so
  does starting a size from the book, with a falling tune and no gates. If the board already has that
  tune and those gates, it stays the same song. A new song is saved only once you change it, but a
  reload still shows it, and Undo returns to the one that you left.
- A link, or a reload of one, opens the saved song with the same tune and the same gates in each
  column, or the one changed last if several match. Any other link opens a new song. With no link, the
  page opens the saved song that was changed last, or the first song if there's none.
- Saved songs have no names. Layouts lists those that aren't on the board, with the one changed last
  first. The bin beside each asks and then deletes it, unless another tab has changed it meanwhile. If
  a deleted song is still on another tab's board, or Undo brings it back, changing it saves it anew.
- **A song that the page calls saved is stored just as it's described, and a failed save never stops
  a later one that has room.** A change or a deletion that finds no room waits in its tab, and brings
  up a warning each time. Layouts lists a waiting song first, marked "Not saved", in place of its
  stored self.
- The tab's next change or deletion that has room is stored, and then each waiting one that fits,
  which counts as changed just before it. What other tabs did meanwhile stands, so a waiting song that
  one of them changed or deleted is saved anew.

### Records

- **Every record shown sorts every tune, and has the counts shown.** It keeps its layout and your own
  tune as it was then, never the sea's.
- Each number of pieces has a record for fewest gates, where a tie goes to fewer columns, and one for
  fewest columns, where a tie goes to fewer gates. If both counts tie, the old record stays. One layout
  may not be able to reach both goals.
- **A record is set only when you place, move or remove a gate, insert or remove a column, or pack,
  and the result sorts every tune.** So "Add a gate for me", Undo and Redo set none, but your edit to
  a ready-made layout or a friend's link counts.
- **A record is replaced only by a better one, and disappears only when you forget it.** Records
  outlast a reload and the songs that set them, and tabs share them.
- Forget asks, and then takes both records of one size, unless another tab has changed them
  meanwhile. Undo doesn't bring them back.
- The book opens with the board's size in view. Opening a record or starting a size takes the sea's
  tune off the board.
- If a record can't be stored, the page says so, and the book keeps what it had. A stored record
  that's damaged, or doesn't sort, counts as absent and spoils no other.

## Limits

- While the song plays, a click on a peg is lost if sliding glass covers it at that moment.
- A finger has to rest on a peg before it drags, or else the page scrolls.
- A browser that's killed can lose the last minute of songs and records. It has no lock on its
  storage, so if two tabs save within a few milliseconds, one change can be lost.
- What's waiting for room doesn't outlast a reload, but the address keeps the song that's on the board.
- If you'd opened a song twice before it had to wait, undoing all the way back to the first time can
  show it as a separate song. Changing that saves it anew, and loses nothing.

## The code

site/src/rules has the rules and their proofs, and site/src/sound has the score and the synthesizer.
These files in site/src hold the state, and most of the others are views:

| File | What it holds |
|-|-|
| studio.stet | The song on the board, and its history |
| saving.stet, shelf.stet | Changes to the saved songs, and the form in which they're stored |
| records.stet | The stored records |
| pressing.stet | The press of a mouse or a finger, which becomes a pick or a drag |
| pegs.stet | The picked peg, and the edits that a pick or a drag makes |
| news.stet | What the hint has to tell, and what ends each piece of news |
| player.stet | The playing, and what follows each beat |

The page tests share their helpers in visitor.tests. Spec functions and the tests' plain models stay
apart from the code that they check, however alike they look, so that one slip can't change both.

The page uses Stet's look, icons, menus, dialog, toasts, tooltips, shortcuts, extra/undo,
extra/data_table and extra/sortable. It leaves four parts that might have fit:

- extra/zoomable pans by dragging, which on this board places gates.
- widgets/list_keys moves along one list, and the pegs are a grid.
- `storage.records` loads and saves a moment later, but an edit has to be compared with the stored
  record at once.
- A slot's own notice of a failed save stays dismissed, and a toast can't be taken down once the song
  is stored, so the page draws its own warning.
