// The buttons in the corner, and the dialogs that they open.
import icons { Icon }
import widgets/tooltips
import /site/src/sound
import ./ear_list { EarList }
import ./help { Help }

type Sheet = ears | help

pub view Menu() {
  var sheet: Sheet? = none

  <nav class="menu">
    <button aria-label="Ears" data-tip="Choose an ear" on.click={@sheet = :ears}>
      <Icon name={icons.ear}/><span>"Ears"</span>
    </button>
    <button
      aria-label="Sound"
      data-tip="Sound"
      aria-pressed={not sound.is_muted}
      on.click={sound.toggle()}
    >
      <Icon name={if sound.is_muted { icons.volume_x } else { icons.volume_2 }}/>
    </button>
    <button aria-label="How to play" data-tip="How to play" on.click={@sheet = :help}>
      <Icon name={icons.circle_question_mark}/>
    </button>
  </nav>
  <tooltips.Tooltips/>
  if @sheet == :ears { <EarList on.close={@sheet = none}/> }
  if @sheet == :help { <Help on.close={@sheet = none}/> }
}
