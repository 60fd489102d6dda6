// The buttons in the corner, and the dialogs that they open.
import icons { Icon }
import ./ear_list { EarList }
import ./help { Help }

type Sheet = ears | help

pub view Menu() {
  var sheet: Sheet? = none

  <nav class="menu">
    <button on.click={@sheet = :ears}><Icon name={icons.ear}/>"Ears"</button>
    <button aria-label="How to play" title="How to play" on.click={@sheet = :help}>
      <Icon name={icons.circle_question_mark}/>
    </button>
  </nav>
  if @sheet == :ears { <EarList on.close={@sheet = none}/> }
  if @sheet == :help { <Help on.close={@sheet = none}/> }
}
