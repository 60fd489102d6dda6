import /site/src/levels { levels }
import /site/src/making/examples { some_puzzles }
import /site/src/rules/grid { Cell }
import /site/src/rules/puddle { is_awash }
import /site/src/rules/helpers { after, any_sketch, best_tips }
import /site/src/shapes/point { Point, center_of, toward }
import /site/src/shapes/pool { Polygon, area }

// The film of each of these tips.
fn films(start: Game, tips: [Tip]) -> List<Film> {
  canal = Canal(start.course.ear.value)
  var game = copy start, made = List<Film>()
  for way in tips {
    before = copy game
    rushes = game.tip(way)
    made.push(Film(before, way, rushes, game, canal))
  }

  made
}

fn winning_films(index: Int) -> List<Film> {
  start = Game(levels[index].ear())
  films(start, best_tips(start) else panic("the level can't be won"))
}

fn covers(pools: [Polygon], point: Point) -> Bool {
  pools.any(polygon => {
    sides =
      List.filled_by(polygon.size, i => area([polygon[i], polygon[(i + 1) % polygon.size], point]))
    not sides.is_empty() and sides.all(side => side >= 0.0)
  })
}

test "as the turn ends, the water is drawn in the cells that the rush starts from" {
  for film in winning_films(each(0..levels.size)) {
    drawn = film.frame(turn_seconds - 0.001, 0.0).pools
    for cell in film.after.course.ear.cells() {
      expect covers(drawn, center_of(cell)) == film.acts[0].rush.before.has(cell)
    }
  }
}

test "a film ends on the picture of the water at rest" {
  for film in winning_films(each(0..levels.size)) {
    last = film.frame(film.length(), 0.0)
    still = frame.leaning(film.after.water, film.after.course, 0.0)
    expect last.beads.is_empty() and last.pools.size == still.pools.size
    for i, pool in last.pools { expect area(pool).is_near(area(still.pools[i]), 0.01) }
    for cell, swing in last.swings { expect swing.is_near(still.swings.get(cell) else 9.0, 0.001) }
  }
}

test "a film has a drip for each drop that drains, and every cue is within it" {
  for film in winning_films(each(0..levels.size)) {
    drips = film.cues.count(((_, cue)) => cue is :drip(_))
    expect drips == film.after.water.drained - film.before.water.drained
    expect film.cues.any(((_, cue)) => cue == :cheer) == (film.after.status() == :dry)
    expect film.cues.all(((time, cue)) => 0.0 <= time < film.length() and cue != :giggle)
  }
}

test "no drop leaves until its flap has begun to open" {
  film = films(after("o-o-.2E", []), [:right])[0]
  act = film.acts[1]
  expect act.runs.size == 2 and act.runs.all(run => run.leaves() > act.flaps_open_at())
}

fn giggle_times(sketch: Str, way: Tip) -> List<Text> {
  cues = films(after(sketch, []), [way])[0].cues
  cues.filter(((_, cue)) => cue == :giggle).map(((time, _)) => time.to_fixed(2))
}

test "he giggles once, as the water first reaches the spot" {
  // The turn takes 0.42 seconds. The drop then waits 0.03, and takes 0.085 for each of two cells.
  expect giggle_times("o\n|\n.-*-.-.", :right) == ["0.62"]
  expect giggle_times(".-o\n|\n*", :left) == ["0.42"]
}

// The moments at which a pool is drawn with air under it, or in a stretch that's dry at both ends
// of the rush. For 0.16 seconds after the turn, the water that stood on end is still slumping.
fn times_out_of_place(film: Film) -> List<F64> {
  times = List.filled_by(60, i => turn_seconds + 0.17 + F64(i) * 0.07)
  times.filter(time => time < film.length()).filter(time => {
    act = film.acts.last_where(act => act.starts <= time) else panic("the turn is over")
    pools = film.frame(time, 0.0).pools
    film.after.course.ear.cells().any(cell => is_out_of_place(pools, act.rush, cell))
  })
}

fn is_out_of_place(pools: [Polygon], rush: Rush, cell: Cell) -> Bool {
  sink = toward(rush.course.down) * 0.4
  if not covers(pools, center_of(cell) + sink) { return false }
  if not [rush.before, rush.after].any(water => is_awash(water, rush.course, cell)) { return true }
  below = rush.course.ear.beyond(cell, rush.course.down) else return false
  not covers(pools, center_of(below) - sink)
}

test "a cup is seen to fill before water lies over it" {
  earful = levels.first_where(level => level.name == "An Earful") else panic("no such level")
  expect times_out_of_place(films(Game(earful.ear()), [:left, :left, :left, :right])[3]) == []
}

test "on the way to each win, running water never hangs in the air or wets a dry stretch" {
  for film in winning_films(each(0..levels.size)) { expect times_out_of_place(film) == [] }
}

test "in any ear, running water never hangs in the air or wets a dry stretch" (
  numbers: [u8; 81],
  tips: [Tip; 4],
) {
  // A generated ear starts with water in mid-air, which the first tip brings to rest.
  for film in films(after(any_sketch(numbers, 5), [:left]), tips) {
    if not film.acts.is_empty() { expect times_out_of_place(film) == [] }
  }
}

fn moments(film: Film) -> List<F64> {
  List.filled_by((film.length() / 0.02).to_int_clamped(0, 999), i => F64(i) * 0.02)
}

test "on the way to each win, no running drop is drawn in a wall, or in a flap that isn't open" {
  for film in winning_films(each(0..levels.size)) {
    course = film.after.course
    for time in moments(film) {
      drawn = film.frame(time, 0.0)
      for cell in course.ear.cells().filter(cell => not course.is_way_out(cell)) {
        for direction in [course.down, course.left(), course.right()] {
          middle = center_of(cell) + toward(direction) * 0.5
          if not drawn.beads.any(bead => (bead.place - middle).length() < 0.1) { continue }
          is_swung = direction == course.down and (drawn.swings.get(cell) else 0.0) > 0.6
          expect course.ear.side(cell, direction) == :open or is_swung
        }
      }
    }
  }
}

test "in any ear, water is seen on a ticklish spot in just the tips that tickle him" (
  numbers: [u8; 25],
  tips: [Tip; 4],
) {
  for film in films(after(any_sketch(numbers, 3, is_ticklish: true), [:left]), tips) {
    if film.acts.is_empty() { continue }
    ear = film.after.course.ear
    spots = ear.cells().filter(cell => ear.tile(cell) == :spot).map(center_of)
    floor = toward(film.after.course.down) * 0.4
    is_seen = moments(film).any(time => {
      drawn = film.frame(time, 0.0)
      spots.any(spot => {
        covers(drawn.pools, spot + floor)
          or drawn.beads.any(bead => (bead.place - spot).length() < bead.radius)
      })
    })

    expect is_seen == (film.after.status() == :tickled)
  }
}

test "in a made ear, every drop is seen to leave, whichever way its way out goes" {
  set_time_limit(120s)
  for puzzle in some_puzzles() {
    start = Game(puzzle.drawing.ear())
    shown = films(start, best_tips(start) else panic("it can't be won"))
    expect shown.sum(film => film.cues.count(((_, cue)) => cue is :drip(_))) == start.water.total
    for film in shown { expect times_out_of_place(film) == [] }
  }
}
