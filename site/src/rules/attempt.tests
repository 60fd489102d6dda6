import json
import extra/undo
import /site/src/levels { levels }

type Step = left | right | undo | restart | reload

fn reloaded(attempt: Attempt) -> Attempt {
  text = json.encode(attempt.trail() else return attempt)
  trail = json.try_decode<Trail>(text) else panic("the trail can't be read back")
  Attempt.resume(attempt.game.course.ear.value, trail)
}

// Plays beside a plain history of whole games, which is never reloaded, and then undoes it all.
fn compare(ear: Ear, steps: [Step]) {
  var attempt = Attempt(ear), game = Game(ear), history = undo.History<Game>.new()
  for step in steps {
    before = copy game
    match step {
      :left | :right => {
        way: Tip = if step == :left { :left } else { :right }
        expect attempt.tip(way).map(rush => rush.after) == game.tip(way).map(rush => rush.after)
        if game != before { history.record(before) }
      }
      :undo => expect attempt.undo() == history.undo(edit game)
      :restart => {
        game = Game(ear)
        expect attempt.restart() == (game != before)
        if game != before { history.record(before) }
      }
      :reload => attempt = reloaded(attempt)
    }

    expect attempt.game == game and attempt.can_undo() == history.can_undo()
    expect (attempt.trail() is none) == (game.status() == :dry)
  }

  while history.undo(edit game) { expect attempt.undo() and attempt.game == game }
  expect not attempt.undo()
}

test "reloads make no difference to any tips, undos and restarts" (steps: List<Step>) {
  compare(levels[each(0, 3, 7, 17)].ear(), steps)
}

test "after a reload, a restart can be undone back to a win" {
  compare(levels[0].ear(), [:right, :right, :left, :left, :restart, :restart, :reload, :undo])
}

test "Undo stops 1,000 moves back, and a reload doesn't let it go further" {
  // The drop can't get out, so this game never ends.
  ear = Ear.from_sketch("o-.9E")
  long = List.filled(each(999, 1000, 1001, 1200), Step.left)
  compare(ear, long + [:reload, :restart, :undo, :undo, :undo, :reload, :right, :reload])
}

expect json.try_decode<Trail>(`{"moves":["left"],"undos_left":1}`) is not none
expect json.try_decode<Trail>(`{"moves":["left"],"undos_left":2}`) is none
