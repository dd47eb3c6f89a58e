# Reviews

## 2027-01-09, at 40ca535

I drove the built page in Chromium, by mouse, keys and touch.

- About 3,000 random steps by mouse and 180 by touch, on 2 to 12 pieces, with and without Mirror,
  and many while the song played. A separate model checked the gates, bars, verdict, number of
  dashes, the sea's tune, Undo, the records and the saved song. No proved rule failed.
- Odd and damaged links; full, blocked and damaged storage; two tabs; leaving and coming back; 300
  saved songs; shortcuts inside menus and the book; Undo and Escape in the middle of a drag; and the
  book at five window sizes.
- On the largest boards an edit takes about 0.1 s. The longest sound, of 3 minutes, saves in 16 s
  and isn't clipped. I didn't listen to anything, or try another browser.

### Bugs

**1. After one failed save, a tab can stop saving songs until it's reloaded, and still call them
saved.** It needs the storage to have been full once, and a second tab.

1. With nothing stored, open `#dcba`, and place AB in column 1.
2. Fill the site's localStorage with other keys. Place CD in column 1. The page says "Your changes
   couldn't be saved on this device". Dismiss that, and remove the filler.
3. In a second tab, open `#cba`, place AB in column 1, and close that tab.
4. In the first tab, place AC and BD in column 2, and BC in column 3. Choose Bare sand, and open
   Layouts. Then reload, and open Layouts again.

The song should be saved with 5 gates, since there's room again. It is if step 3 is left out.
Failing that, the page should say that it isn't saved. Instead there's no new warning, the page
announces two records and stores them, and Layouts says "Saved with 5 gates in 3 columns". After the
reload, the song has **1 gate**.

Deleting a song in the second tab, as someone would to make room, does the same. The first tab then
saved none of its later edits, even 20 seconds on or in a new song, and still listed the deleted one.

**2. While the song plays, a click on a peg can be lost.** On the first song, pick F in column 6,
press Play, and click G in column 6 just as the last bar's glass slides across it. That should place
FG, as it does at any other moment. No gate is placed, and the hint still asks for another peg. This
is small: a peg is covered for about 0.1 s in each playing, or 0.25 s at the slowest tempo.

### For the owner to decide

- **While the storage is full, Layouts calls a song saved that isn't.** After step 2's failed save,
  with the storage still full, choose Ripples. Layouts says "Saved with 2 gates", and after a reload
  it has 1. The page does warn, but once that's dismissed, further failed saves don't warn again.
  README.md promises only that the address keeps the song on the board. Is that enough?
- **Two tabs that save at the same instant lose one song,** as README.md says. It happened in 10 of
  10 scripted tries, with two different songs. One person could hardly do it by hand.
- **If the stored list of songs is cut short, they all vanish without a word.** The page opens the
  first song. The old text is kept under "shelf.unread", but nothing on the page leads to it.
- **A slow tap, or a click that slips, picks nothing.** On `#dcba`, pick A in column 1. Then rest a
  finger on C for 0.35 s, or click C while the mouse moves 6 pixels. No gate is placed, and A is no
  longer picked. Should a drag that never leaves its peg count as a pick?
- **A long board scrolls away from a half-placed gate.** Play Slow tide with 12 pieces, scroll to
  column 20 and pick a peg. At the next bar the board goes back to the playing bar, with the peg
  still picked. Should it wait?
- **A twin with no room** is still README.md's open question. On `#edcba` with Mirror on, AC goes in
  alone and the hint says why. On a phone with 12 pieces, that hint is below the screen's edge.
