// What becomes of the game when the player chooses an ear, deletes one or opens a link. It goes on,
// starts afresh or is dropped. These are also all the ways in which a tab shuts its own workshop.
import ./choice { Choice }
import ./kept_game
import ./my_ears
import ./play
import ./workshop

// The ways to choose an ear.
pub type Route = list | play_button | next_ear | link

pub fn choose(chosen: Choice, by: Route) {
  goes_on = chosen.kept() == play.choice.kept() and match by {
    // A win counts only once it has been seen, so that its water is left to finish running.
    :list => play.situation != :dry
    // The workshop hides the game, so there a win counts even if its water is still running.
    :play_button => play.game.status() != :dry
    :next_ear | :link => false
  }

  if goes_on { play.carry_on(chosen) } else { play.start_afresh(chosen) }
  workshop.close()
}

pub fn after_bad_link() {
  if kept_game.latest is none { play.drop_game() }
  if workshop.is_open { uncover_game() }
  workshop.close()
}

// The workshop shuts by itself once its ear has gone.
pub fn delete_ear(id: Text) {
  shuts_workshop = workshop.is_open and workshop.id == id
  my_ears.remove(id)
  if play.my_id == id { play.drop_game() }
  if shuts_workshop { uncover_game() }
}

// If the workshop shuts with no ear chosen, it mustn't show a game whose ear is redrawn or gone.
fn uncover_game() {
  if play.choice.kept().find(my_ears.ears) is none { play.drop_game() }
}
