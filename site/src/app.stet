import browser
import math { pi }
import page
import ./levels { levels }
import ./motion/frame
import ./paint/scene { Scene }
import ./rules/game { Game }
import ./shapes/camera
import ./shapes/canal { Canal }
import ./shapes/point { at }

var game = Game(levels[4].ear())
live canal = Canal(@game.course.ear.value)

fn animate(canvas: HTMLCanvasElement) {
  loop {
    now = await Window.next_frame()
    box = page.rect(".stage") else continue
    picture = Scene {
      inside: frame.leaning(@game.water, @game.course, 0.0),
      tilt: pi / 2.0 * F64(2 - Int(@game.course.down)),
      mood: if @game.status() == :dry { :relieved } else { :bothered },
      hour: :morning,
      seconds: now / 1000.0,
    }

    lens = camera.fitting(at(box.x, box.y), box.width, box.height)
    scene.paint(canvas, lens, @game.course.ear.value, @canal, picture)
  }
}

view Page() {
  <main>
    <canvas role="img" aria-label="The ear" on.mount={await animate(element)}></canvas>
    <div class="stage">
      <button on.click={_ = @game.tip(:left)}>"Tip left"</button>
      <button on.click={_ = @game.tip(:right)}>"Tip right"</button>
      <p>"{@game.water.inside()} inside, {@game.water.drained} drained"</p>
    </div>
  </main>
}
