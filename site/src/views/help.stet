// The dialog that gives the rules.
import icons { Icon }
import widgets/dialog
import widgets/shortcuts
import /site/src/keys
import /site/src/workshop

pub view Help(on.close) {
  <dialog.Dialog class="help" aria-label="How to play" on.close={on.close()}>
    <header>
      <h2>"How to play"</h2>
      <button aria-label="Close" on.click={on.close()}><Icon name={icons.x}/></button>
    </header>
    <p>
      "The giant has been swimming, and can't hear a thing. Tip his head a quarter turn at a time, "
      "and get every drop out in as few tips as you can. Use the buttons or the keys, or drag his "
      "head round."
    </p>
    <ul>
      <li>
        <span class="token water" aria-hidden="true">"3"</span>
        <p>
          <b>"A puddle"</b>
          " shows how many drops it holds. It runs to the nearest edge, fills a cup, and spills on. "
          "Midway between two edges, with no ridge, it takes the one on the screen's left."
        </p>
      </li>
      <li>
        <span class="token flap" aria-hidden="true">"4"</span>
        <p>
          <b>"A flap"</b>
          " opens only when one puddle with at least that many drops lies on top of it. Then it "
          "springs shut, so don't leave stragglers."
        </p>
      </li>
      <li>
        <span class="token flap upright" aria-hidden="true">"4"</span>
        <p>
          <b>"An upright flap"</b>
          " is gray, and stays shut. Water beside a flap doesn't press on it, so tip it level."
        </p>
      </li>
      <li>
        <span class="token ridge"><Icon name={icons.arrow_right}/></span>
        <p>
          <b>"A ridge"</b>
          " splits the water that lands on it in half, and an odd drop follows the arrow. It works "
          "just while it's on the floor and water can fall on both sides, out of the ear or into a "
          "cup that isn't full to the brim. A full cup overflows back across the ridge."
        </p>
      </li>
      <li>
        <span class="token spot"><Icon name={icons.feather}/></span>
        <p><b>"The ticklish spot"</b> " must stay dry. Not one drop may pass it or lie on it."</p>
      </li>
    </ul>
    if workshop.is_open {
      <h3>"Placing a ridge"</h3>
      <p>
        "A ridge stands on a wall along its arrow. Take each such wall as its floor. Going each way "
        "along that, through no wall or flap, water must reach an opening in the floor, or a way "
        "out, that has no flap."
      </p>
      <h3>"Drawing with the keys"</h3>
      <p>
        "On the board, the arrows move, and Space uses a tool on the cell. Shift and an arrow digs "
        "that way, or puts a wall, a flap or a way out on that side. 1 to 9 take up a flap, and "
        "these take up the other tools."
      </p>
      <shortcuts.Sheet commands={keys.workshop_commands}/>
    } else {
      <shortcuts.Sheet commands={keys.commands}/>
    }
  </dialog.Dialog>
}
