// The buttons in the corner, and the dialogs that they open.
import icons { Icon }
import /site/src/sound
import ./ear_list { EarList }
import ./help { Help }

type Sheet = ears | help

pub view Menu() {
  var sheet: Sheet? = none

  <nav class="menu">
    <button aria-label="Ears" title="Choose an ear" on.click={@sheet = :ears}>
      <Icon name={icons.ear}/><span>"Ears"</span>
    </button>
    <button
      aria-label="Sound"
      title="Sound"
      aria-pressed={not sound.is_muted}
      on.click={sound.toggle()}
    >
      <Icon name={if sound.is_muted { icons.volume_x } else { icons.volume_2 }}/>
    </button>
    <button aria-label="How to play" title="How to play" on.click={@sheet = :help}>
      <Icon name={icons.circle_question_mark}/>
    </button>
  </nav>
  if @sheet == :ears { <EarList on.close={@sheet = none}/> }
  if @sheet == :help { <Help on.close={@sheet = none}/> }
}
