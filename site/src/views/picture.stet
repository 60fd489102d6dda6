// The canvas, which fills the window behind everything else.
import browser
import page
import /site/src/levels { levels }
import /site/src/paint/giant { Mood }
import /site/src/paint/scene { Scene }
import /site/src/paint/seaside { Hour }
import /site/src/play
import /site/src/shapes/camera
import /site/src/shapes/point { at }

// A hidden tab gets no frames, so a long gap counts as a short one.
const longest_frame_ms = 250.0

pub view Picture() {
  <canvas role="img" aria-label="A giant's ear" on.mount={await animate(element)}></canvas>
}

fn animate(canvas: HTMLCanvasElement) {
  var last_frame = await Window.next_frame()
  loop {
    now = await Window.next_frame()
    play.pass_time((now - last_frame).clamp(0.0, longest_frame_ms) / 1000.0)
    last_frame = now

    // The layout leaves a gap between the controls, and the head goes there.
    gap = page.rect(".stage") else continue
    lens = camera.fitting(at(gap.x, gap.y), gap.width, gap.height)
    scene.paint(canvas, lens, play.show, Scene {
      mood: mood(),
      hour: hour(),
      seconds: now / 1000.0,
    })
  }
}

// The day wears on as the levels do.
fn hour() -> Hour { Hour.all[play.number * Hour.all.size / levels.size] }

fn mood() -> Mood {
  match play.situation {
    _ if play.show.is_giggling => :giggling
    :tickled => :giggling
    :dry => :relieved
    :stranded => :worried
    else => :bothered
  }
}
