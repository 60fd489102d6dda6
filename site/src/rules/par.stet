// What a par means, for whole games that are played as the page plays them. None of this runs.
import ./game { Game, Tip }
import ./ridge { Split }
import ./solver { Chart, counts_down, starts_at_par }

// No tips dry an ear in fewer than its par, and if it has no par then none dry it at all.
pub proof fn nothing_beats_par(chart: Chart, ways: [Tip]) {
  claim if played(chart, ways) returns game and game.status() == :dry {
    chart.par() is some(par) and par <= game.tips
  }
}

// The hints dry an ear in just its par.
pub proof fn hints_make_par(chart: Chart) {
  claim if chart.par() is some(par) and played_by_hints(chart) returns game {
    game.status() == :dry and game.tips == par
  }
}

fn played(chart: Chart, ways: [Tip]) -> Game {
  claim never panics except [Game.tip, Split.send]
  claim if result.status() == :dry { chart.par() is some(par) and par <= result.tips }

  var game = Game(chart.ear.value)
  proof starts_at_par(chart)
  for way in ways {
    invariant game.course.ear == chart.ear and chart.has(game.position())
    invariant if chart.count_at(game.position()) is some(rest) {
      chart.par() is some(par) and par <= game.tips + rest
    }

    tip(edit game, chart, way)
  }

  prove if game.status() == :dry { chart.tips_left(game) == 0 }
  game
}

fn played_by_hints(chart: Chart) -> Game {
  claim terminates
  claim never panics except [Game.tip, Split.send]
  claim if chart.par() is some(par) { result.status() == :dry and result.tips == par }

  var game = Game(chart.ear.value)
  proof starts_at_par(chart)
  par = chart.par() else return game
  for done in 0..par {
    invariant game.course.ear == chart.ear and chart.has(game.position())
    invariant game.tips == done and chart.count_at(game.position()) == par - done

    tip(edit game, chart, chart.best_tip(game))
  }

  prove chart.tips_left(game) == 0
  game
}

fn tip(edit game: Game, chart: Chart, way: Tip) {
  proved require game.course.ear == chart.ear and chart.has(game.position())
  spec from = (old game).position()
  claim game.course.ear == chart.ear and chart.has(game.position())
  claim if chart.count_at(game.position()) is some(rest) {
    chart.count_at(from) is some(tips) and tips + old game.tips <= rest + game.tips
  }

  claim if chart.count_at(from) is some(tips) and tips > 0 and way == chart.best_tip(old game) {
    chart.count_at(game.position()) == tips - 1 and game.tips == old game.tips + 1
  }

  // The lemma says nothing unless this call returns, so it's made here.
  next = game.position().after(chart.ear, way)
  proof counts_down(chart, game.position(), way)
  _ = game.tip(way)
  prove game.position() == next
}
