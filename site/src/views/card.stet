// What an ear's card in the list shows, whether it's one of the 18 or one of My ears.
import /site/src/best { Best }
import /site/src/rules/ear { Ear }
import /site/src/shapes/canal { Canal }
import ./message { Stars }

pub view Thumbnail(ear: Ear) {
  live canal = Canal(ear)

  <svg class="thumbnail" viewBox="-320 -320 640 640" aria-hidden="true">
    <path
      d={@canal.outline}
      transform="scale({@canal.cell_size}) translate({-@canal.middle.x} {-@canal.middle.y})"
    />
  </svg>
}

pub view BestScore(best: Best) {
  <Stars count={best.stars()}/>
  <small>
    if best.tips is some(tips) { "Best {tips}, par {best.par}" } else { "Par {best.par}" }
  </small>
}
