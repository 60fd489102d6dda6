# Reviews

## 2027-01-09, of 8ddf17e

Two small bugs, and none in the water's rules. Both were seen in the built page, in Chromium.
"Cups" is this ear, whose par is 3:

    .-.-.1E
    | |
    o o-o

### Bugs

**1. Deleting one of My ears can throw away the game in a different one.** My ears has Cups and an
ear named Other. Play Cups, and tip right twice. Then do either of these.

- *One tab.* Press Back to drawing, and dig one far cell with Canal. Open the list, delete Other,
  and close the list. Undo the digging, and choose Cups from the list.
  It should have Tips 2 and Drained 2, as it does after the same steps without the deleting. README.md
  says that deleting an ear doesn't choose one, and that a game is out of reach only while its own
  ear is deleted or drawn differently. It has Tips 0, and neither Undo nor a reload brings the game
  back.
- *Two tabs.* In a second tab, press Back to drawing, and dig one far cell. The first still shows
  Cups with Tips 2. In the first, delete Other.
  It should stay in its game, since "an open tab's game never changes because of another's", and
  Other has nothing to do with it. It jumps to "1. A Little Slosh", with Tips 0 and no message.

**2. A drag that bends puts a wall on the wrong side.** Edit Cups, and take Wall. Press in the middle
of the top left cell, drag right into the next cell, go on two cells down, and let go.
The cell's right side should be walled, since README.md says that Wall, Flap and Way out "set the one
side that it leaves by". The right side stays open, and the bottom, which the drag never crossed, is
walled. A straight, slanting drag that leaves by the right and ends further down does the same. Undo
takes it back.

### For the owner to decide

Each of these was seen, and is deliberate or fits README.md, but could cost a player something.

- **Back to drawing, and then Play, wipes the game,** even if nothing was drawn, and Undo can't bring
  it back. Choosing the same ear from the list keeps it. Play is the obvious way back after a stray
  tap.
- **Winning a changed drawing erases the old drawing's best.** Win Cups, dig a cell, play and win,
  and undo the digging: Cups has no best.
- **A win can go uncounted without a word.** If a second tab has redrawn the ear, the first still says
  "Dry in 3 tips, the fewest possible", but no best is kept, even once the drawing is put back.
- **A reload makes a stray change in the workshop final.** The workshop's Undo is gone, and the game
  in that ear doesn't come back (README.md's open question). For a friend's ear, the link is then the
  only copy of the drawing. A bad link that's opened after such a change drops the game too.
- **One damaged ear in storage empties all of My ears, with no message.** The next save moves the old
  text to a key that the page never reads. This took an edit by hand.
- **A link with a changed letter can open a different ear** under the same name. Only a change that
  makes no valid ear is noticed. A full stop or a bracket after a good link makes it no good.
- **After over 1,000 tips while stranded, "Undo the mistake" stops short,** and then does nothing.

### Tried, and found right

- 203 random ears, 3 to 7 cells across with ridges, flaps and spots, opened by link and given about
  1,200 tips, with undos, restarts and reloads. Par, Tips, Inside, Drained, the puddles' sizes and
  tickling all matched a separate model of README.md's rules, written in Python after reading the code.
- The check of 483 crowded 7 by 7 ears: no panic, and none took a second. A list of 61 ears of 7,007
  positions each is checked in about 6 seconds.
- Reloading in running water, after a restart and after a win. Two tabs playing, and two drawing at
  once. Full storage, blocked storage and a worker that won't start, each of which gets a message.
- The same link twice, Back and Forward, and links with a query. Names that are blank, wide, emoji,
  markup or too long. The browser's own shortcuts, keys in a dialog, double taps, and 360 by 640.

## 2027-01-09, second review, of 505c25b

It has the same code as the review above, and looks where that didn't. Two more bugs, both seen in the
built page, in Chromium. Neither affects the 18 ears.

### Bugs

**1. A drop that lands on a ridge goes against the arrow, if that points along an empty dead end.**
Draw this ear, whose `^` is a ridge pointing up, and play it. Tip right.

      .
      |
      .
      |
    .-^
    | |
    o .-E

The one drop lands on the ridge, which is now on the floor, with dry canal on both sides. It should
follow the arrow into the two empty cells. SPEC.md says that "an odd drop at a ridge follows the drawn
arrow", and README.md and How to play excuse only a side that has no room. It runs the other way and
drains: "Dry in 1 tip".

Two drops aren't split either, and a ticklish spot just beyond the arrow's point stays dry. Nor does
a drop follow an arrow toward a cell whose floor is a flap of 1. Dig a pit in that side's floor, and
the ridge works. If the owner wants a side to have room only when water can fall from it, then it's
the words that are wrong, in README.md's rules and "What's proved", and in How to play.

**2. A drag off the edge of the board erases what's in the cell.** Edit Cups, and take Canal. Press on
the left drop, drag a cell's width to the left, off the board, and let go. Mouse and finger do the same.
The drop should stay, since it's a tap that empties a cell, and a drag only digs. It does stay if the
drag goes down instead, or with Shift and the left arrow. The drop is erased, and the workshop still
says "Par 3". With Spot, the same drag turns the drop into a spot. Undo takes it back.

### For the owner to decide

- **If the browser is killed, the last minute's work can be lost.** Open Cups' link, tip twice, wait 20
  seconds, and kill Chromium. The game before it comes back, and Cups is gone from My ears. It was all
  kept after a wait of 70 seconds, or a proper quit. `stet doc storage.slot` describes this.
- **Opening another ear in the workshop makes the first one's changes final.** Change Cups, press Make
  an ear, and edit Cups again: Undo is gray.
- **On a small phone on its side, 568 by 320, the message and the game's buttons are below the
  screen.** A swipe up beside the head doesn't scroll to them, and can tip him. 640 by 360 fits.

### Tried, and found right

- The animation of 25,798 tips, in 2,000 random ears that pass, 3 to 7 cells across, by the checks in
  motion/film.tests. No pool hung in the air, no drop crossed a wall or a shut flap, every drained drop
  was shown, and water was seen on a spot just when it tickled. The longest tip lasts 5.2 seconds.
- All 18 by their hints and Next ear, by touch and with reduced motion, for 54 stars. Tones start, and
  the sound's switch stops them. Nobody listened.
- Dragging the head each way, there and back, a full circle, and out of its box.
- 600 random taps and drags in the workshop, by mouse and finger. Undo took back each change exactly.
  Forty quick changes to a tangled ear, and a list of 40 that are too tangled, didn't hold up its check.
- The keys after a button is disabled or goes, and with Caps Lock. A double tap on Delete whose second
  tap lands on the yes. Names typed by an input method, or with invisible and right-to-left marks.
- Plain HTTP, a browser that refuses to copy, a percent-encoded link, and coming Back to a frozen page
  after another tab has added an ear. Dark mode, 320 by 568, and the list opening at its 46th made ear.
