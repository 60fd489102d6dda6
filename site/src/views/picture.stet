// The canvas, which fills the window behind everything else.
import browser
import page
import /site/src/levels { levels }
import /site/src/motion/frame { puddle_labels }
import /site/src/paint/giant { Mood }
import /site/src/paint/scene { Scene }
import /site/src/paint/seaside { Hour }
import /site/src/play
import /site/src/rules/game { Game }
import /site/src/rules/grid { Direction }
import /site/src/shapes/camera
import /site/src/shapes/point { at }
import /site/src/workshop

// A hidden tab gets no frames, so a long gap counts as a short one.
const longest_frame_ms = 250.0

pub view Picture() {
  live description = described(workshop.preview?.game else play.shown)

  <canvas role="img" aria-label={@description} on.mount={await animate(element)}></canvas>
}

fn animate(canvas: HTMLCanvasElement) {
  var last_frame = await Window.next_frame()
  loop {
    now = await Window.next_frame()
    is_calm = Window.matches_media("(prefers-reduced-motion: reduce)")
    play.pass_time((now - last_frame).clamp(0.0, longest_frame_ms) / 1000.0, is_calm)
    last_frame = now

    // The layout leaves a gap between the controls, and the head goes there. Both boxes are
    // measured from the window's corner, which isn't the canvas's once the page has scrolled.
    gap = page.rect(".stage") else continue
    whole = canvas.get_bounding_client_rect()
    show = workshop.preview else play.show
    corner = at(gap.x - whole.x, gap.y - whole.y)
    lens = camera.fitting(corner, gap.width, gap.height, show.canal.cell_size)
    seconds = if is_calm { 0.0 } else { now / 1000.0 }
    scene.paint(canvas, lens, show, Scene { mood: mood(), hour: hour(), seconds })
  }
}

fn described(game: Game) -> Text {
  sizes = puddle_labels(game.water, game.course).map(label => label.drops).sorted()
  if sizes.is_empty() { return "A giant with no water in his ear" }
  puddles = sizes.map(size => size.with_noun("drop", "drops")).join(", ")
  "A giant, {posture(game.course.down)}. The puddles in his ear: {puddles}"
}

table posture(down: Direction) -> Str {
  :down  => "upright"
  :right => "face down"
  :up    => "upside down"
  :left  => "face up"
}

// The day wears on as the levels do.
fn hour() -> Hour { Hour.all[(play.number else 0) * Hour.all.size / levels.size] }

fn mood() -> Mood {
  match play.situation {
    _ if workshop.is_open => :bothered
    _ if play.show.is_giggling => :giggling
    :tickled => :giggling
    :dry => :relieved
    :stranded => :worried
    else => :bothered
  }
}
