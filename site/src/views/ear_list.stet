// The dialog in which to choose a level.
import icons { Icon }
import widgets/dialog
import /site/src/levels { levels }
import /site/src/my_records
import /site/src/play
import /site/src/progress { most_stars }
import /site/src/rules/ear { Ear }
import /site/src/shapes/canal { Canal }
import /site/src/switching
import /site/src/workshop
import ./message { Stars }
import ./my_ear_list { MyEarList }

pub view EarList(on.close) {
  <dialog.Dialog class="ear-list" aria-label="Choose an ear" on.close={on.close()}>
    <header>
      <hgroup>
        <h2>"Choose an ear"</h2>
        <p>"{my_records.progress.total_stars()} of {most_stars * levels.size} stars"</p>
      </hgroup>
      <button aria-label="Close" on.click={on.close()}><Icon name={icons.x}/></button>
    </header>
    <ol>
      for index, level in levels key index {
        <li>
          <button
            class="choice"
            aria-current={index == play.number and not workshop.is_open}
            autofocus={index == play.number and not workshop.is_open}
            on.click={
              switching.choose(:level(index), by: :list)
              on.close()
            }
          >
            <Thumbnail ear={level.ear()}/>
            <span class="name">"{index + 1}. {level.name}"</span>
            <Stars count={my_records.progress.stars_at(level)}/>
            <Best best={my_records.progress.best(level)} par={level.par}/>
          </button>
        </li>
      }
    </ol>
    <MyEarList on.close={on.close()}/>
  </dialog.Dialog>
}

pub view Best(best: Int?, par: Int) {
  <small>
    if best is some(tips) { "Best {tips}, par {par}" } else { "Par {par}" }
  </small>
}

pub view Thumbnail(ear: Ear) {
  live canal = Canal(ear)

  <svg class="thumbnail" viewBox="-320 -320 640 640" aria-hidden="true">
    <path
      d={@canal.outline}
      transform="scale({@canal.cell_size}) translate({-@canal.middle.x} {-@canal.middle.y})"
    />
  </svg>
}
