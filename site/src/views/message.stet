// The card that says how things stand, and offers the next step.
import icons { Icon }
import /site/src/best { most_stars, stars_for }
import /site/src/levels { levels }
import /site/src/my_ears
import /site/src/my_records
import /site/src/play
import /site/src/switching
import /site/src/workshop

const made_ear_advice = "This ear is home-made, but it can be dried in its par."

pub view Message() {
  <section
    class="message"
    class.lost={play.situation is :stranded | :tickled}
    class.won={play.situation == :dry}
  >
    <div role="status">
      match play.situation {
        :checking => <p>"Checking this ear…"</p>
        :cannot_check => <p>"This ear couldn't be checked. Reload to try again."</p>
        :playing => <p>{play.number.map(number => levels[number].advice) else made_ear_advice}</p>
        :hinted(way, tips_left) => {
          <h3>"Try tipping {way.name}"</h3>
          <p>"From here it can be done in {tips_left.with_noun("tip", "tips")}."</p>
        }
        :stranded => {
          <h3>"Stranded!"</h3>
          <p>"There's no way to get every drop out from here."</p>
        }
        :tickled => {
          <h3>"Hee hee, that tickles!"</h3>
          <p>"Water touched the feather, and he can't keep still."</p>
        }
        :dry => <Praise/>
      }
    </div>
    <div class="steps">
      if play.situation is :stranded | :tickled {
        <button class="next" autofocus on.click={play.go_back_to_safety()}>
          "Undo the mistake"
        </button>
      }
      if play.situation == :dry and play.next_ear is some(next) {
        <button class="next" autofocus on.click={switching.choose(:level(next), by: :next_ear)}>
          "Next ear"
        </button>
      }
      if play.my_id is some(id) and my_ears.ears.has(id) {
        <button class="next back" on.click={workshop.open(id)}>"Back to drawing"</button>
      }
    </div>
  </section>
}

view Praise() {
  tips = play.shown.tips
  par = play.par else return

  <h3>"Ahh, he can hear! " <Stars count={stars_for(tips, par)}/></h3>
  if tips == par {
    <p>"Dry in {tips.with_noun("tip", "tips")}, the fewest possible."</p>
  } else {
    <p>"Dry in {tips} tips. It can be done in {par}."</p>
  }
  if play.number is not none and my_records.progress.first_wet_ear() is none {
    stars = my_records.progress.total_stars()
    <p>"That's every ear, with {stars} of {most_stars * levels.size} stars."</p>
  }
}

pub view Stars(count: Int) {
  <span class="stars" role="img" aria-label="{count} of {most_stars} stars">
    for i in 0..most_stars {
      <span class.earned={i < count}><Icon name={icons.star}/></span>
    }
  </span>
}
