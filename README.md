# Water in the Ear

This is a puzzle game for a web browser. A giant has come back from swimming with water in his
absurdly complicated ear. You tip his head a quarter turn at a time, and try to get every drop out
in few tips without splashing his ticklish spot. There are 18 ears, and a workshop in which to make
your own and send them to a friend.

## Dry your first ear

You need Stet, and Node 22.15 or later. Stet's web pages are experimental, and this one has only
been tried in Chromium. Run this in the project's folder, and open http://127.0.0.1:8080.

    stet run --watch

The first ear is A Little Slosh. Its *par*, the fewest tips that dry it, is 3. Press the yellow
buttons in this order, and watch the score as the water settles.

| Press | Tips | Inside | Drained |
|-|-|-|-|
| Tip right | 1 | 2 | 1 |
| Tip right | 2 | 2 | 1 |
| Tip left | 3 | 0 | 3 |

The page says "Dry in 3 tips, the fewest possible." Next ear then takes you through the 18 in order.

You can also tip him with the arrow keys, or by dragging his head round. H gives a hint, R restarts,
and Z undoes a tip or a restart. Hints and Undo cost nothing.

## What is proved, and what is only tested

Each rule is given once below, as proved or as only tested. A proved rule holds for every ear and
every sequence of tips, but all the proofs leave two things to the tests.

- **The page is only tested.** No proof says that it hands the rules the right ear and game, shows
  their answers, or gets back what it put in storage or in a link.
- **So is the grid,** which says what is next to each cell, and how a sketch or a drawing becomes an
  ear.

`stet prove` checks the proofs, and `stet test` runs the tests, which need Chromium.

### The water

A *rush* is one run of the water. A tip has one after the head turns, and more as flaps open. A
*level stretch* is a row of cells with no wall or flap between them, and one drop wets all of it. A
*puddle* is all the wet cells that are joined together. The cup under an opening in the floor is
*full* when the level stretch just under it has no dry cell. An *edge* is a way out with no flap,
or an opening in the floor whose cup isn't full. A flap in the floor is an opening only while it's
open. A ridge's side has *room* if its level stretch leads that way to an edge.

These rules are proved.

- Water is counted in whole drops. Those inside and those drained always add up to the starting
  amount, even after Undo.
- While the head turns, each level stretch keeps its drops, unless it has a way out. Apart from
  that slide, water moves only in rushes, where each drop that moves ends lower or drains.
- A drop goes from cell to neighboring cell, never through a wall or a shut flap, and never stops in
  a cell that's taken.
- A flap is open only if the puddle lying on top of it, on either face, had reached its number as
  that rush began. Water beside it doesn't count. Between tips, every flap is shut.
- While a wall that a ridge stands on is the floor, and both its sides have room, it splits the
  drops that land on it. Each rush is halved afresh, and an odd drop follows the arrow.
- A tip tickles him just when a drop runs through a ticklish spot in a rush, or water lies on one
  after a rush. That loses the game until it's undone.
- Working out a tip always finishes, and can't crash unless a count overflows. That doesn't cover
  the search for a par, the workshop or the animation.

These are only tested.

- As the head turns, water slides to the low end of its stretch.
- Water runs over the nearest edge, and never hangs in the air. It finds its level round a U-bend,
  to within one cell.
- A flap waits for still water. A heavy enough puddle then opens it, and all that can reach it pours
  through. A level flap is gold and round, and an upright one is gray and square.
- A ridge splits nothing unless it's on the floor with room on both sides. Water that lands beside
  it runs away from it, unless the only edge is beyond. So a full cup overflows back across its
  ridge, whichever way the arrow points.

The ties are only tested too. An ear that you make may depend on one. None of the 18 does, since in
every position its mirror image plays the same.

- Water that's midway between two edges takes the one on the screen's left, if it would cross a
  ridge neither way or both ways. A way out in a cell's side is an edge at that cell.
- Drops run one at a time, the lowest first, and then from the screen's left. Each measures from
  its own cell, although it's painted along its whole stretch.
- A drop that lands in a wet cell goes to the nearest dry one in that stretch, or else the left one.
- Round a U-bend, water comes up at the lowest place that isn't full, and then the nearest. After
  that it prefers going down, left, right and up, in that order.
- If both tips are as good, the hint is to tip left.

### Winning and best scores

These rules are proved.

- A game is won just when every drop has drained and he hasn't been tickled.
- From an ear's start, the hints dry it in just the par that the search finds, and no tips do it in
  fewer. If the search finishes and finds no par, no tips dry the ear.
- Only a won game earns a best. The ear keeps the fewer tips, and no other ear's best changes. A win
  goes among the 18's bests only while one of the 18 is in play.
- A saved best counts just if it isn't below par, in My ears too. One that's below par can only come
  from damaged storage, and gives way to the next win.
- A made ear's best belongs to the drawing that it was won on. It holds through a renaming, and
  doesn't show for any other drawing.

These are only tested.

- Par earns three stars, up to four tips more earns two, and any other win earns one. The stars and
  the first wet ear go by the bests that count.
- A made ear's best comes back when a change to its drawing is undone. My ears play no part in the
  54 stars, "That's every ear" or Next ear.
- The 18's pars are written by hand, and each matches the search. Every ear starts with dry spots.
- "Stranded!" and the hints' counts are true in the middle of a game.

### Keeping your game

These rules are proved.

- Any game that isn't won can be kept as its moves. Making them again gives the very same game, with
  the same count of tips and the same games for Undo to bring back.
- A made ear's game is found again just when My ears still has that ear with that drawing, under
  any name.
- The page saves nothing in the browser but bests, the game in play, My ears and the sound's switch.

These are only tested.

- A reload or a later visit opens your game as you left it, even if it's stranded or tickled. It
  replays no tips or sounds, and brings back neither a hint nor the workshop. If there's no game to
  go back to, the first ear that's still wet opens.
- A tip counts once, even if you reload while its water is running. A won game isn't kept, unless
  you then undo or restart. Undo goes back through the last 1,000 tips and restarts.
- One game is kept, which is the one in which you last tipped, undid, restarted or chose an ear, in
  any tab. Choosing the ear in play counts, but opening the page, a hint, drawing and deleting
  don't. An open tab's game never changes because of another's.
- You choose an ear by the list, the workshop's Play, Next ear or a good link, and each of those
  leaves the workshop. Next ear and a link always start afresh. The list and Play go back to your
  game, unless it's another ear, the drawing has changed or the game is won.
- Choosing a won ear from the list starts it afresh only once its water has stopped. Play doesn't
  wait for the water.
- Deleting the ear in play opens the first wet ear. So does shutting the workshop, by deleting its
  ear in that tab or by a bad link, while your game's ear is drawn differently or gone. Otherwise,
  neither deleting another ear nor a visit that leaves the drawing as it was costs you your game.
- A game in one of My ears shows at once, but can't be played until its ear has been checked afresh.
- If the browser won't save a game, the page says so once, and play goes on.

### Making and sharing an ear

The list of ears ends with My ears, where you can make an ear or copy the one that's on the screen.
You draw it upright, on 7 by 7 cells. A cell is flesh, empty canal, a drop, a ridge or a ticklish
spot. An opening between two cells of canal is a passage, and one from canal to anything else is a
way out. Either may have a flap from 1 to 9.

After each change, the workshop shows the par, or the first of these checks that fails. They're made
again whenever an ear is about to be played or shared, since no par is saved. No other rule relies
on a check at run time.

1. There must be 1 to 20 drops, and a way out.
2. A way out's straight line to the rim mustn't meet canal, or another way out or its line.
3. A ridge needs a wall along its arrow to stand on.
4. A ridge needs somewhere for water to fall on both sides. That is, with each wall that it stands
   on as the floor, both its sides must have room in a dry ear whose flaps are shut.
5. Upright, the water must be at rest, unable to pour through a flap, and off every ticklish spot.
6. Some sequence of tips must dry the ear. It's too tangled if play can reach more than 10,000
   positions, on any device. A position is which way up he is, which cells hold drops, and whether
   he's been tickled.

These rules are proved.

- A drawing that passes gets the search's par. In it, only full cups can leave a side without room
  while its ridge is on the floor.
- Changing, winning or deleting one made ear leaves the others alone, and Delete needs a yes. So
  does adding one, if its id is new. Ids are random, and that they're new isn't proved.
- A link reads back as just the name and the drawing that it was made from. Cut short anywhere, it
  reads as no ear. Its ear isn't added if My ears already has that name and drawing.

These are only tested.

- The checks come in that order, with the right words and marks. A good drawing passes, as does a
  copy of each of the 18, and "can't be dried" is said only when it's so.
- Only an ear that passes can be played or shared. One that fails is kept, as "Unfinished".
- You choose a tool, and tap a cell or its side. Digging the cell just beyond a way out makes that a
  passage, and filling a cell walls it in. Each change can be undone, and a drag is one change.
- A drag that leaves its cell is never a tap. It digs a passage, except that Flesh fills cells in,
  and Wall, Flap and Way out set just the side by which it first leaves its cell.
- The arrows move, Space is a tap, and Shift with an arrow is a drag of one cell. How to play lists
  the tools' keys. A drag off the board does what Shift and that arrow do, and draws nothing more
  until it comes back.
- A name has 1 to 30 Unicode code points, and can't be all spaces. It needn't be unique.
- A link holds its ear after the `#`, so no server sees it. Opening a good one adds that ear to My
  ears, and chooses it. If a link is cut short or its ear fails, the page says so and adds nothing.
  It leaves you in your game, or if you have none, opens the first wet ear.

### How far the tests go

The tests work the page by mouse, finger and keyboard, on small screens, in two tabs at once, and
with storage that's full or damaged. They check that the list's Close button stays on the screen
however far it's scrolled. They try the solver in every position of the 18, and compare it with a
plain search on small generated ears. Where it finds no way, that search goes seven tips deep.

They read each of the 18 back from the canvas, each way up, and compare the painted water with
Inside after random play. That needs still water, and a bold sans-serif font such as DejaVu or
Liberation. No puddle's number may hide an arrow, so it moves to another cell or a corner. Running
water is checked by its shapes. They mustn't hang in the air once they have slumped after the turn,
or cross a wall or a shut flap, and they must touch a spot in just the tips that tickle him.

Nobody has listened to the sounds, and no test has a browser that refuses to copy a link or to start
a worker. Speed was measured by hand. The page's longest pause was about 0.3 seconds, with an ear of
7,007 positions or with 800 ears in the list, and 0.5 in that ear with the page slowed four times.
Reloading it paused for under 0.1 seconds with 1,000 moves, 0.5 with 10,000 and 3.5 with 100,000,
and its check took 0.4 more. A check that reaches the limit takes about 1.5 seconds, in a worker.

## Limits

- An ear has one best, so a win after redrawing it replaces the old drawing's. A win in a drawing
  that another tab has changed isn't counted, and the page doesn't say so. Both are proved, apart
  from the silence.
- The workshop's Undo ends at a reload, or when another ear is opened there.
- One damaged ear in storage empties My ears, with no message. A browser that's killed can lose its
  last minute's work.
- A link with a changed letter may open another ear, and a full stop after a link spoils it.
- At 568 by 320, the game's buttons are below the screen.
- After over 1,000 tips while stranded, "Undo the mistake" stops short.
- A screen reader gets the score, the messages and the puddles' sizes, but not the canal's shape,
  except a cell at a time in the workshop.

## The code

The code is in site/src, and `stet release` writes the finished site to site/dist.

| Where | What it does |
|-|-|
| rules/ | This has the ear, the water, a game and the solver, with their claims. Start at game.stet. The solver charts every position, so that play needs no search. |
| making/ | This has a drawing, its tools, strokes, checks and link, and the shelf that holds My ears. |
| levels.stet | The 18 are sketched here. To add one, draw it and run the tests, which check its par, its fairness and its picture. |
| best.stet, progress.stet, choice.stet | These say what a best is, which ears are dry, and which is in play. |
| play.stet, grip.stet, workshop.stet | These hold the game, the drag on his head, and the ear that's being drawn. |
| switching.stet, sharing.stet | One decides whether a game goes on, starts afresh or is dropped. The other handles links. |
| kept_game.stet, my_records.stet, my_ears.stet | These save the game, the 18's bests and My ears. |
| shapes/, motion/, paint/, views/ | These work out outlines and moving water, paint the canvas, and draw the page round it. |

The page uses Stet's look, icons, dialog, shortcuts, tooltips, toasts, undo and gestures. Toasts are
only for links and a failed save, since a message about the game has to stay until it's acted on.
Only the workshop uses the undo part, whose history can't be saved as a game's has to be. The page
leaves out list_keys, which moves along one axis where the board has two.
