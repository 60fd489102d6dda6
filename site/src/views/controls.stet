// The buttons that play the game, and the figures that they change.
import icons { Icon }
import /site/src/play
import /site/src/rules/game { Tip }

pub view Score() {
  <dl class="score">
    <div><dt>"Tips"</dt><dd>"{play.game.tips}"</dd></div>
    <div>
      <dt>"Par"</dt>
      <dd>
        if play.par is some(par) { "{par}" } else { "…" }
      </dd>
    </div>
    <div class="water"><dt>"Inside"</dt><dd>"{play.inside}"</dd></div>
    <div class="water"><dt>"Drained"</dt><dd>"{play.drained}"</dd></div>
  </dl>
}

pub view TipButton(way: Tip) {
  <button
    class="tip tip-{way.name}"
    class.hinted={play.situation is :hinted(hint, _) and hint == way}
    disabled={not play.can_tip}
    on.click={play.tip(way)}
  >
    <Icon name={if way == :left { icons.rotate_ccw } else { icons.rotate_cw }}/>
    "Tip {way.name}"
  </button>
}

pub view Tools() {
  <div class="tools">
    <button disabled={not play.can_undo} on.click={play.take_back()}>
      <Icon name={icons.undo_2}/>"Undo"
    </button>
    <button
      disabled={play.situation is not :playing | :hinted(_, _)}
      on.click={play.ask_for_hint()}
    >
      <Icon name={icons.lightbulb}/>"Hint"
    </button>
    <button disabled={not play.can_restart} on.click={play.restart()}>
      <Icon name={icons.skip_back}/>"Restart"
    </button>
  </div>
}
