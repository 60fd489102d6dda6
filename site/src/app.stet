import browser
import math { pi }
import ./levels { levels }
import ./motion/frame
import ./paint/scene
import ./rules/game { Game }
import ./shapes/canal { Canal }

var game = Game(levels[4].ear())
live canal = Canal(@game.course.ear.value)

fn animate(canvas: HTMLCanvasElement) {
  loop {
    _ = await Window.next_frame()
    tilt = pi / 2.0 * F64(2 - Int(@game.course.down))
    scene.paint(
      canvas,
      @game.course.ear.value,
      @canal,
      frame.still(@game.water, @game.course),
      tilt,
    )
  }
}

view Page() {
  <main>
    <button on.click={_ = @game.tip(:left)}>"Tip left"</button>
    <button on.click={_ = @game.tip(:right)}>"Tip right"</button>
    <p>"{@game.water.inside()} inside, {@game.water.drained} drained"</p>
    <canvas
      width="900"
      height="900"
      role="img"
      aria-label="The ear"
      on.mount={await animate(element)}
    ></canvas>
  </main>
}
