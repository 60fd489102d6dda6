// The dialog in which to choose a level.
import icons { Icon }
import widgets/dialog
import /site/src/levels { Level, levels }
import /site/src/play
import /site/src/progress { most_stars }
import /site/src/shapes/canal { Canal }
import ./message { Stars }

pub view EarList(on.close) {
  <dialog.Dialog class="ear-list" aria-label="Choose an ear" on.close={on.close()}>
    <header>
      <hgroup>
        <h2>"Choose an ear"</h2>
        <p>"{play.progress.total_stars()} of {most_stars * levels.size} stars"</p>
      </hgroup>
      <button aria-label="Close" on.click={on.close()}><Icon name={icons.x}/></button>
    </header>
    <ol>
      for index, level in levels key index {
        <li>
          <button
            aria-current={index == play.number}
            autofocus={index == play.number}
            on.click={
              if index != play.number or play.situation == :dry { play.open(index) }
              on.close()
            }
          >
            <Thumbnail level={level}/>
            <span class="name">"{index + 1}. {level.name}"</span>
            <Stars count={play.progress.stars_at(level)}/>
            <small>
              if play.progress.bests.get(level.name) is some(best) {
                "Best {best}, par {level.par}"
              } else {
                "Par {level.par}"
              }
            </small>
          </button>
        </li>
      }
    </ol>
  </dialog.Dialog>
}

view Thumbnail(level: Level) {
  live canal = Canal(level.ear())

  <svg class="thumbnail" viewBox="-320 -320 640 640" aria-hidden="true">
    <path
      d={@canal.outline}
      transform="scale({@canal.cell_size}) translate({-@canal.middle.x} {-@canal.middle.y})"
    />
  </svg>
}
