# Reviews

## 2027-01-09, of 8ddf17e

Two small bugs, and none in the water's rules. Both were seen in the built page, in Chromium.
"Cups" is this ear, whose par is 3:

    .-.-.1E
    | |
    o o-o

### Bugs

**1. Deleting one of My ears can throw away the game in a different one.** My ears has Cups and an
ear named Other. Play Cups, and tip right twice. Then do either of these.

- *One tab.* Press Back to drawing, and dig one far cell with Canal. Open the list, delete Other,
  and close the list. Undo the digging, and choose Cups from the list.
  It should have Tips 2 and Drained 2, as it does after the same steps without the deleting. README.md
  says that deleting an ear doesn't choose one, and that a game is out of reach only while its own
  ear is deleted or drawn differently. It has Tips 0, and neither Undo nor a reload brings the game
  back.
- *Two tabs.* In a second tab, press Back to drawing, and dig one far cell. The first still shows
  Cups with Tips 2. In the first, delete Other.
  It should stay in its game, since "an open tab's game never changes because of another's", and
  Other has nothing to do with it. It jumps to "1. A Little Slosh", with Tips 0 and no message.

**2. A drag that bends puts a wall on the wrong side.** Edit Cups, and take Wall. Press in the middle
of the top left cell, drag right into the next cell, go on two cells down, and let go.
The cell's right side should be walled, since README.md says that Wall, Flap and Way out "set the one
side that it leaves by". The right side stays open, and the bottom, which the drag never crossed, is
walled. A straight, slanting drag that leaves by the right and ends further down does the same. Undo
takes it back.

### For the owner to decide

Each of these was seen, and is deliberate or fits README.md, but could cost a player something.

- **Back to drawing, and then Play, wipes the game,** even if nothing was drawn, and Undo can't bring
  it back. Choosing the same ear from the list keeps it. Play is the obvious way back after a stray
  tap.
- **Winning a changed drawing erases the old drawing's best.** Win Cups, dig a cell, play and win,
  and undo the digging: Cups has no best.
- **A win can go uncounted without a word.** If a second tab has redrawn the ear, the first still says
  "Dry in 3 tips, the fewest possible", but no best is kept, even once the drawing is put back.
- **A reload makes a stray change in the workshop final.** The workshop's Undo is gone, and the game
  in that ear doesn't come back (README.md's open question). For a friend's ear, the link is then the
  only copy of the drawing. A bad link that's opened after such a change drops the game too.
- **One damaged ear in storage empties all of My ears, with no message.** The next save moves the old
  text to a key that the page never reads. This took an edit by hand.
- **A link with a changed letter can open a different ear** under the same name. Only a change that
  makes no valid ear is noticed. A full stop or a bracket after a good link makes it no good.
- **After over 1,000 tips while stranded, "Undo the mistake" stops short,** and then does nothing.

### Tried, and found right

- 203 random ears, 3 to 7 cells across with ridges, flaps and spots, opened by link and given about
  1,200 tips, with undos, restarts and reloads. Par, Tips, Inside, Drained, the puddles' sizes and
  tickling all matched a separate model of README.md's rules, written in Python after reading the code.
- The check of 483 crowded 7 by 7 ears: no panic, and none took a second. A list of 61 ears of 7,007
  positions each is checked in about 6 seconds.
- Reloading in running water, after a restart and after a win. Two tabs playing, and two drawing at
  once. Full storage, blocked storage and a worker that won't start, each of which gets a message.
- The same link twice, Back and Forward, and links with a query. Names that are blank, wide, emoji,
  markup or too long. The browser's own shortcuts, keys in a dialog, double taps, and 360 by 640.
