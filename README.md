# Water in the Ear

A giant has come back from swimming with water in his absurdly complicated ear. Tip his head a
quarter turn at a time, gather the puddles until they're heavy enough to open the flaps, and get
every drop out without splashing his ticklish spot. There are 18 ears, each with a par, and a
workshop in which to make your own and send them to a friend.

To tip him, use the two yellow buttons or the arrow keys, or drag his head round. H gives a hint, R
restarts, and Z undoes a tip or a restart. Undo and hints cost nothing. Par earns three stars, and
up to four tips more earns two. Your best scores, and your game, are kept in the browser. A best
below par can only come from damaged storage, so it counts as no best, in My ears too.

It's written in Stet, whose web pages are experimental, and has only been tried in Chromium. It
needs Node 22.15 or later, and the page's tests need Chromium.

    stet run --watch    # serves it at http://127.0.0.1:8080
    stet test           # runs the tests
    stet prove          # proves the claims
    stet release        # writes the site to site/dist

## The rules

1. Water is counted in whole drops. The drops inside and the drops drained always add up to the
   starting amount.
2. A flap opens only when the connected puddle that presses on it reaches its number.
3. A ridge splits the water that lands on it in half, and an odd drop follows the arrow. A full cup
   overflows back across its ridge, whichever way the arrow points.
4. A drop that passes the ticklish spot, or lies on it, loses the game until that's undone.

SPEC.md leaves these open, so they were decided here:

- A puddle presses on a flap by lying on top of it, on either face. Water beside a flap doesn't open
  it. A flap is tried once the water is still, lets through all that can reach it, and shuts again.
- Water spreads along the whole of a level stretch, and runs over the nearest edge that has room
  under it. It finds its level round a U-bend, to within one cell.
- A ridge works just while a wall that it stands on is the floor, and both its sides have room. A
  side has room if the ridge's level stretch leads that way to a way out with no flap, or to an
  opening in the floor whose cup isn't full. A cup is full when the level stretch just under its
  opening has no dry cell. A flap in the floor counts as an opening only while it's open. The
  workshop refuses a ridge unless both its sides have room in a dry ear.
- Water that lands beside a ridge runs away from it, unless the only edge is beyond it. Then it runs
  over, whichever way the arrow points. Each rush of water, such as one from a flap, is split
  afresh.
- A level flap is gold and round. An upright one, which no water can lie on, is gray and square.
- Next ear goes in order.

Ties are broken like this. None of the 18 ears depends on one, but an ear that you make may.

- Water that's midway between two edges, with no ridge, takes the one on the screen's left. So does
  water that would cross a ridge either way. A way out in a cell's side is an edge at that cell.
- The drops run one at a time, the lowest first, and then from the screen's left. Each measures from
  its own cell, although the water is painted along the whole of its level stretch.
- A drop that lands in a wet cell goes to the nearest dry one in that stretch, or else the left one.
- Round a U-bend, water comes up at the lowest place with room, and then the nearest. If that's a tie
  too, it prefers going down, then left, then right, then up.
- If both tips are as good, the hint is to tip left.

## Picking up where you left off

A reload, or a later visit, opens the ear that you were last playing, just as you left it, even if
it's stranded or tickled. The old tips aren't shown or heard again, and a hint doesn't come back.
These must always hold:

- A game that comes back plays on exactly as it would have. That includes Undo, which goes back
  through the last 1,000 tips and restarts.
- A tip counts once, even if you reload while its water is running.
- Neither deleting another ear, nor a visit to the workshop that leaves the drawing as it was, costs
  you your game.

One game is kept: the one in which you last tipped, undid, restarted or chose an ear, in any tab.
Next ear, the workshop's Play and a good link all choose an ear, and so does picking the one that's
already in play. Opening the page, a hint, and drawing or deleting an ear don't. An open tab's game
never changes because of another's.

There's no game to go back to once it's won, unless you then undo or restart. Nor is there while its
ear is deleted or drawn differently, though a renaming does no harm. Then the first ear that's still
wet opens. A reload never opens the workshop. Deleting opens the first wet ear only if you delete
the ear in play, or if it shuts the workshop while your game's ear is drawn differently or gone.

A game in one of My ears shows at once, but can't be played until its ear has been checked afresh.
If the browser won't save a game, the page says so once, and play goes on.

## My ears

The list of ears ends with My ears, where you can make an ear or copy the one that's on the screen.
Its Close button stays on the screen however far it's scrolled.

**Drawing.** An ear is drawn upright, on 7 by 7 cells. A cell is flesh, empty canal, a drop, a ridge
or a ticklish spot. An opening between two cells of canal is a passage, and one from canal to
anything else is a way out. Either may have a flap from 1 to 9. So digging the cell just beyond a
way out makes that a passage. Filling a cell walls it in. Each change can be undone, and a whole
drag is one change. A name has 1 to 30 characters, counted as Unicode code points, and can't be all
spaces. It needn't be unique.

Choose a tool, and tap a cell or its side. A drag that leaves its cell is never a tap. It digs a
passage, except that Flesh fills cells in, and Wall, Flap and Way out set the side by which it first
leaves its cell, wherever it ends. With the keys, the arrows move, Space is a tap, and Shift with an
arrow is a drag of one cell. How to play lists the tools' keys. A drag off the board does just what
Shift and that arrow do, and draws nothing more until it comes back.

To leave the workshop, press Play or choose an ear from the list. Either goes back to your game,
unless it's another ear, the drawing has changed or the game is won. Then it starts afresh.

**Checking.** After each change the workshop shows the par, or the first of these that's wrong:

1. There must be 1 to 20 drops, and a way out.
2. A way out's straight line to the rim mustn't meet canal, or another way out or its line.
3. A ridge needs a wall along its arrow to stand on.
4. A ridge needs somewhere for water to fall on both sides. Take each wall that it stands on as the
   floor. Going each way along that, through no wall or flap, water must reach an opening in the
   floor, or a way out, that has no flap.
5. Upright, the water must be at rest, unable to pour through a flap, and off every ticklish spot.
6. Some sequence of tips must dry the ear.

An ear is too tangled if play can reach **more than 10,000 positions**, on any device. A position is
which way up he is, which cells hold drops, and whether he's been tickled.
The search runs in a worker, and leaves a chart of every position, so that play needs no search.

**Playing and keeping.** Only an ear that passes can be played or shared. All of them are kept in the
browser, but no par is, so each is checked afresh. One that fails keeps its drawing, as
"Unfinished". A best score belongs to the drawing that it was won on. It holds through a renaming,
doesn't show for a changed drawing, and comes back if the change is undone before another is won. My
ears play no part in the 54 stars, "That's every ear" or Next ear.

**Sharing.** A link holds the name and the drawing, after its `#`, so no server sees them. Opening
one checks the ear, adds it unless My ears has that name and drawing, and starts it afresh. If the
link is cut short, or its ear fails, the page says so, adds nothing, and leaves you in your game. If
there's none to go back to, it opens the first ear that's still wet.

## What's proved

These hold for every ear and every sequence of tips. Two gaps apply to all of them:

- **The page is only tested.** The proofs don't say that it hands the rules the right ear and game,
  shows their answers, or gets back what it put in storage or in a link.
- **So is the grid:** which cell is next to which, and how a sketch or a drawing becomes an ear.

A *rush* is one run of the water. A tip has one after the head turns, and more as flaps open. A
*level stretch* is a row of cells with no wall or flap between them.

**The water**

- Working out a tip always finishes, and can't crash unless a count overflows. That doesn't cover
  the search for a par, the workshop or the animation.
- No drop is made or lost, even in a game that Undo brings back.
- A drop only moves from a cell to its neighbor, never through a wall or a shut flap, and never
  stops in a cell that's taken. In a rush, each drop that moves ends lower than it began, or drains.
- While the head turns, each level stretch keeps its drops, unless it has a way out. That they slide
  to its low end is only tested. Apart from that slide, water moves only in rushes.
- A flap is open only if the puddle on top of it had enough drops as that rush began, and between
  tips every flap is shut. The puddle is all the wet cells that are joined to the flap's, and one
  drop wets its whole level stretch. That a flap waits for still water, and that a heavy enough
  puddle really does pour through, are only tested.
- While a ridge is on the floor and both its sides have room, it splits the moving drops that land
  on it. Over a whole rush, it sends as many each way, or one more along its arrow.
- In a made ear that passes, a ridge that's on the floor has room on both sides, unless all the cups
  on one side are full. That a copy of each of the 18 passes is only tested.
- A tip tickles him just when a drop runs through a ticklish spot in a rush, or water lies on one
  after a rush. That an ear starts with its spots dry is only tested.

**Winning and par**

- A game is won just when every drop has drained and he hasn't been tickled.
- From an ear's start, following the hints dries it in just the par that the search finds, and no
  tips do it in fewer. If the search finishes and finds no par, no tips dry the ear.
- A drawing that passes gets that par. That a good drawing does pass, and that the workshop says
  "can't be dried" only when it's so, are only tested.
- The 18's pars in the list, and the stars counted from them, aren't proved. Those pars are written
  by hand, and a test compares each with the search.

**What's kept**

- Only a won game can be added to the records, and adding it never loses or worsens one that's at
  or above par. A win is added to the 18's records only while one of the 18 is in play.
- A saved best is read back just if it isn't below par, among the 18 and in My ears. One that's
  below par gives way to the next win. That the stars and the first wet ear go by what's read back
  is only tested.
- The page saves only for a win, the game in play, My ears or the sound's switch.
- Every game can be kept as its moves, unless it's won. Making them again in the same ear gives the
  very same game, with the same count of tips and the same games for Undo to bring back. A made
  ear's game is found again just when My ears still has that ear with that drawing. When the page
  keeps a game, and when it drops one, are only tested.
- A made ear's best holds through a renaming, and shows only for the drawing that it was won on. A
  win counts only if the ear is still drawn as it was played. An ear has one best, so a win after
  redrawing it replaces the old drawing's.
- Changing, winning or deleting one made ear leaves the others' drawings and bests alone, and Delete
  needs a yes. Adding an ear leaves them alone too if its id is new. Ids are random, and that isn't
  proved.
- What follows a link's `#` reads back as just the name and the drawing that it was made from. Cut
  short anywhere, it reads as no ear, but with a letter changed it may read as another. Its ear
  isn't added if My ears has that name and drawing.

Each of a drawing's six checks is made whenever it's about to be played or shared. No other rule
relies on a check at run time.

## What's only tested

- Where the water goes, such as which edge it takes where there's no ridge, and how it finds its
  level: hand-worked cases. On generated ears, it never hangs in the air, or stays on a flap that it
  could open and has room under it.
- That "Stranded!" and the hints' counts are true in the middle of a game. The solver is checked in
  every position of every level. It's also compared with a plain search on small generated ears,
  with and without ticklish spots. Where it finds no way, that search goes seven tips deep.
- The first five checks, their order, their words and their marks: hand-worked cases. What the tools
  do, copying an ear, and turning a drawing into one. The limit on positions.
- The workshop's page, by mouse, finger and keyboard, and with two tabs at once. Drags off each edge
  with each tool are compared with the keys, and random drags with the side that they first cross.
- That a game outlasts deleting another ear, and random visits to the workshop.
- Reloading: after random keys, while the water runs, with two tabs, with good and bad links, and
  with storage that's full or damaged. That Undo goes back 1,000 moves, with a reload or without.
- That no puddle's number hides an arrow, in generated ears. It moves to another cell, or a corner.
- That no level's outcome depends on something you can't see. In every position that can be reached,
  the level's mirror image plays the same, and no puddle's number hides an arrow.
- What's painted. Each level is read back from the canvas's pixels in four positions, one each way
  up: its flaps and their numbers, its arrows, its spots and its puddles' numbers. After random
  play, the height of the painted water and the puddles' numbers are each compared with Inside.
  Reading the digits needs a bold sans-serif font, and has been tried with DejaVu and Liberation.
- The rest of the page: its figures and messages, the keys, dragging, saving, small screens and
  scrolling.
- The shapes of running water. Once it has slumped after the turn, a pool doesn't hang in the air. A
  drop doesn't cross a wall or a shut flap, and water is seen on a ticklish spot in just the tips
  that tickle him.

The canvas's pixels are read back only while the water is still. The sounds run in the tests, but
nobody has listened to them. A screen reader gets the score, the messages and the puddles' sizes, but
not the shape of the canal, except a cell at a time in the workshop. No test has a browser that
refuses to copy a link, or to start a worker.

That the page doesn't freeze was measured by hand, in Chromium. Its longest pause was about 0.3
seconds, both with an ear of 7,007 positions and with 800 ears in the list. With that ear and the
page slowed four times, it was 0.5. A check that reaches the limit takes about 1.5 seconds.

A reload makes the kept game's moves again. In that large ear, the pause was under 0.1 seconds for
1,000 moves, 0.5 for 10,000 and 3.5 for 100,000, and the check took about 0.4 more.

## The code

| In site/src | |
|-|-|
| rules/ | The ear, the water, a game, its moves and the solver, with their claims. Start at game.stet. moves.stet, sliding.stet, splitting.stet and par.stet are only for the proofs. |
| making/ | A drawing, its tools, its checks and its link, and the shelf that My ears are kept on, with their claims. |
| levels.stet | The ears, as sketches. To add one, draw it and run the tests, which check its par, its fairness and its picture. |
| choice.stet | Which ear is in play, and what's saved to find its game again. Its tests are those of reloading. |
| shapes/, motion/ | Plain functions that turn the rules' cells and paths into outlines and moving water. |
| paint/ | The strokes on the canvas. |
| play.stet, workshop.stet, my_ears.stet, sharing.stet, views/ | The state, and the page round the canvas. views/sight.tests reads the canvas for the tests. |

It uses Stet's look, icons, dialog, shortcuts, tooltips, toasts, undo and gestures. Toasts are only
for links and a failed save, since a message about the game has to stay until it's acted on. Only the
workshop uses the undo part, whose history can't be saved as a game's has to be. It leaves
out list_keys, which moves along one axis where the board has two.
