// Finds the way to a dry ear, for hints and to tell the player when there isn't one.
import ./game { Game, Tip }
import ./grid { Direction }
import ./water { Water }

// The fewest tips that win from here, or none if the water is stranded or the game is lost.
pub fn best_tips(start: Game) -> List<Tip>? {
  if start.status() == :dry { return [] }

  var seen = Set<(Direction, Water)>()
  var waiting = Deque<(Game, List<Tip>)>()
  waiting.push_back((start, []))
  while waiting.pop_front() is some((game, tips)) {
    for way in Tip.all {
      var next = copy game
      _ = next.tip(way)
      if next.status() == :dry { return tips + [way] }

      position = (next.course.down, next.water)
      if next.status() == :playing and not seen.has(position) {
        seen.add(position)
        waiting.push_back((next, tips + [way]))
      }
    }
  }

  none
}
