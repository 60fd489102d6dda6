import /site/src/rules/game { Tip }
import /site/src/rules/helpers { after, any_sketch }

const hook = ".-.-E\n|\n.-o-o"

fn showing(sketch: Str, tips: [Tip]) -> Show {
  var game = after(sketch, []), show = Show(game)
  for way in tips {
    before = copy game
    rushes = game.tip(way)
    show.add(Film(before, way, rushes, game, show.canal))
  }

  show
}

fn is_turned(show: Show, degrees: F64) -> Bool {
  (show.tilt() - degrees.to_radians()).cos() > 0.9999
}

test "tips that come faster than they can be shown all play, in order, at any frame rate" {
  var show = showing(hook, [:left, :left]), cues = List<Cue>()
  seconds = each(0.004, 0.016, 0.25)
  while show.is_busy() { cues.extend(show.advance(seconds)) }
  expect cues.count(cue => cue == :turn) == 2 and cues.count(cue => cue is :drip(_)) == 2
  expect show.game == after(hook, [:left, :left]) and show.drained == 2
  expect is_turned(show, 180.0)
}

test "he straightens up once the ear is dry, and not before" {
  var wet = showing(hook, [:left]), dry = showing(hook, [:left, :left])
  for _ in 0..60 {
    _ = wet.advance(0.1)
    _ = dry.advance(0.1)
  }

  expect is_turned(wet, -90.0) and is_turned(dry, 0.0)
}

test "a tip to the right turns the head clockwise" {
  var show = showing(hook, [:right])
  _ = show.advance(film.turn_seconds / 2.0)
  expect is_turned(show, 45.0)
}

test "a cut in the middle of a film takes back its drips, and the head swings back without a jump" {
  var show = showing(hook, [:left, :left])
  while show.drained == 0 { _ = show.advance(0.01) }
  show.cut_to(after(hook, [:left]))
  expect show.drained == 0 and show.drips.is_empty() and not show.is_busy()
  expect is_turned(show, 180.0)
  _ = show.advance(2.0)
  expect is_turned(show, -90.0)
}

test "every drip lands and goes" {
  var show = showing(hook, [:left, :left])
  for _ in 0..300 { _ = show.advance(0.016) }
  expect show.drained == 2 and show.drips.is_empty()
}

test "the head follows a pull only so far, and springs back when it's let go" {
  var show = showing(hook, [])
  _ = show.advance(1.0, pull: 3.0)
  expect show.tilt().is_near(most_lean, 0.001)
  _ = show.advance(1.0)
  expect is_turned(show, 0.0)
}

type Step = tip(Tip) | undo | frame | slow_frame | calm

test "in any ear, Drained never runs ahead of the game, and catches up with the drawn water" (
  numbers: [u8; 81],
  steps: [Step; 16],
) {
  // A generated ear starts with water in mid-air, which the first tip brings to rest.
  var games: List<Game> = [after(any_sketch(numbers, 5), [:left])]
  var show = Show(games[0])
  for step in steps {
    before = copy games[games.size - 1]
    match step {
      :tip(way) => {
        var game = copy before
        rushes = game.tip(way)
        if rushes.is_empty() { continue }
        show.add(Film(before, way, rushes, game, show.canal))
        games.push(game)
      }
      :undo => {
        if games.size > 1 { _ = games.pop() }
        show.cut_to(games[games.size - 1])
      }
      :frame => _ = show.advance(0.016)
      :slow_frame => _ = show.advance(0.25)
      :calm => show.skip_swinging()
    }

    expect show.game.water.drained <= show.drained <= games[games.size - 1].water.drained
  }

  while show.is_busy() { _ = show.advance(0.1) }
  water = games[games.size - 1].water
  expect show.game.water == water and show.drained == water.drained
  expect show.frame().labels.sum(label => label.drops) == water.total - show.drained
}
