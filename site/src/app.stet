// The page: a canvas, with the words and the controls laid over it.
import ./keys
import ./play
import ./sound
import ./views/controls { Score, TipButton, Tools }
import ./views/menu { Menu }
import ./views/message { Message }
import ./views/picture { Picture }
import ./views/stage { Stage }

// Nothing is ever saved but a win and the sound's switch.
claim never uses Storage.set except [play.save_win, sound.toggle]

view Page() {
  <main class="game light" on.keydown={keys.press(event)}>
    <Picture/>
    <header>
      <h1>"Water in the Ear"</h1>
      <h2>"{play.number + 1}. {play.level.name}"</h2>
    </header>
    <Menu/>
    <Score/>
    <Stage/>
    <Message/>
    <TipButton way={:left}/>
    <Tools/>
    <TipButton way={:right}/>
  </main>
}
