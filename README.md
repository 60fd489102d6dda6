# Water in the Ear

A giant has come back from swimming with water in his absurdly complicated ear. Tip his head a
quarter turn at a time, gather the puddles until they're heavy enough to open the flaps, and get
every drop out without splashing his ticklish spot. There are 18 ears, each with a par.

To tip him, use the two yellow buttons or the arrow keys, or drag his head round. H gives a hint, R
restarts, and Z undoes a tip or a restart. Undo and hints cost nothing. Par earns three stars, and
up to four tips more earns two. Your best scores are kept in the browser.

It's written in Stet, whose web pages are experimental, and has only been tried in Chromium. It
needs Node 22.15 or later, and the page's tests need Chromium.

    stet run --watch    # serves it at http://127.0.0.1:8080
    stet test           # runs the tests
    stet prove          # proves the claims
    stet release        # writes the site to site/dist

## The rules

1. Water is counted in whole drops. The drops inside and the drops drained always add up to the
   starting amount.
2. A flap opens only when the connected puddle that presses on it reaches its number.
3. A ridge splits the water that lands on it in half, and an odd drop follows the arrow.
4. A drop that passes the ticklish spot, or lies on it, loses the game until that's undone.

SPEC.md leaves these open, so they were decided here:

- A puddle presses on a flap by lying on top of it, on either face. Water beside a flap doesn't open
  it. A flap is tried once the water is still, lets through all that can reach it, and shuts again.
- Water spreads along the whole of a level stretch, and runs over the nearest edge that has room
  under it. It finds its level round a U-bend, to within one cell.
- A ridge works only while it's on the floor and both its sides have room. Water that lands beside
  it runs away from it. Each rush of water, such as one from a flap, is split afresh.

## What's proved

These hold for every ear and every sequence of tips. They don't say that a tip ends without a panic,
which is tested on generated ears.

- No drop is made or lost: rule 1 holds in every game, including those that Undo brings back.
- A drop only moves from a cell to its neighbor, never through a wall or a shut flap, and never
  stops in a cell that's taken.
- No flap is open unless the puddle on top of it had at least its number of drops as that rush
  began, and between tips they're all shut. That puddle is all the wet cells that are joined to the
  flap's, each counted once. Which cells count as wet is only tested, and so is that a heavy enough
  puddle really does pour through.
- In a ridge's count, the two sides are equal or the arrow's side has one more, and each drop that
  it divides is sent to the side that it's counted on. Telling that a ridge is on the floor, and
  finding the edge on each side, are only tested.
- A game is won just when every drop has drained and he hasn't been tickled. A drop that runs
  through the ticklish spot tickles him. That water lying on the spot does too is only tested.
- A win never loses or worsens a record.

## What's only tested

- Where the water goes: hand-worked cases, and on generated ears, that it only runs downhill and
  never hangs in the air.
- That hints and pars are the fewest tips, and that "Stranded!" is true. The solver is compared with
  a search of every short sequence, on small generated ears.
- That no level's outcome depends on something you can't see. In every position that can be reached,
  the level's mirror image plays the same.
- The page: its figures and messages, the keys, dragging, saving, small screens, and where the
  water, a flap, an arrow and the spot are painted.

The digits that are painted on the canvas were only checked by eye. The sounds run in the tests, but
nobody has listened to them. A screen reader gets the score, the messages and the puddles' sizes,
but not the shape of the canal.

## The code

| In site/src | |
|-|-|
| rules/ | The ear, the water, a game and the solver, with their claims. Start at game.stet. |
| levels.stet | The ears, as sketches. To add one, draw it and run the tests, which check its par and its fairness. |
| shapes/, motion/ | Plain functions that turn the rules' cells and paths into outlines and moving water. |
| paint/ | The strokes on the canvas. |
| play.stet, views/ | The state, and the page round the canvas. |

It uses Stet's look, icons, dialog, shortcuts, undo and gestures. It leaves out toasts, since a
message here has to stay until it's acted on, and tooltips, since nearly every button has its words
on it and the rest have a `title`.
