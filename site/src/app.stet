// The page: a canvas, with the words and the controls laid over it.
import widgets/dialog
import ./keys
import ./making/shelf
import ./my_ears
import ./play
import ./sound
import ./views/bench { Bench }
import ./views/controls { Score, TipButton, Tools }
import ./views/menu { Menu }
import ./views/message { Message }
import ./views/notices { Notices }
import ./views/picture { Picture }
import ./views/stage { Stage }
import ./workshop

// Nothing is ever saved but a win, the game in play, the player's own ears and the sound's switch.
claim never uses Storage.set except [play.save_win, play.keep, my_ears.save, sound.toggle]

// No ear is deleted without a yes.
claim before my_ears.remove(_) { dialog.confirm returned true }
claim never uses shelf.Shelf.remove except [my_ears.remove]

view Page() {
  <main class="game light" class.workshop={workshop.is_open} on.keydown={keys.press(event)}>
    <Picture/>
    <header>
      <h1>"Water in the Ear"</h1>
      <h2>{title()}</h2>
    </header>
    <Menu/>
    if workshop.design is some(design) {
      <Bench key={workshop.id} design={design}/>
    } else {
      <Score/>
      <Stage/>
      <Message/>
      <TipButton way={:left}/>
      <Tools/>
      <TipButton way={:right}/>
    }
    <Notices/>
    <dialog.ConfirmDialog/>
  </main>
}

fn title() -> Text {
  if workshop.is_open { return "Workshop" }
  if play.number is some(number) { "{number + 1}. {play.name}" } else { play.name }
}
