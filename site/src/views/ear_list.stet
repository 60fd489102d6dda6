// The dialog in which to choose a level.
import icons { Icon }
import widgets/dialog
import /site/src/best { most_stars }
import /site/src/levels { levels }
import /site/src/my_records
import /site/src/play
import /site/src/switching
import /site/src/workshop
import ./card { BestScore, Thumbnail }
import ./my_ear_list { MyEarList }

pub view EarList(on.close) {
  <dialog.Dialog class="ear-list" aria-label="Choose an ear" on.close={on.close()}>
    <header>
      <hgroup>
        <h2>"Choose an ear"</h2>
        <p>"{my_records.progress.total_stars()} of {most_stars * levels.size} stars"</p>
      </hgroup>
      <button aria-label="Close" on.click={on.close()}><Icon name={icons.x}/></button>
    </header>
    <ol>
      for index, level in levels key index {
        <li>
          <button
            class="choice"
            aria-current={index == play.number and not workshop.is_open}
            autofocus={index == play.number and not workshop.is_open}
            on.click={
              switching.choose(:level(index), by: :list)
              on.close()
            }
          >
            <Thumbnail ear={level.ear()}/>
            <span class="name">"{index + 1}. {level.name}"</span>
            <BestScore best={my_records.progress.best(level)}/>
          </button>
        </li>
      }
    </ol>
    <MyEarList on.close={on.close()}/>
  </dialog.Dialog>
}
