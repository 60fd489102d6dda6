// The one game that's kept for a reload or a later visit.
import storage
import widgets/toasts
import ./choice { KeptGame }
import ./my_ears

// Every tab saves its game here, but reads it only as it opens.
live saved = storage.slot<KeptGame?>("game", none, shows_notice: false)

// This tab's game, as it was found or last saved. It's none if there's no game to go back to.
pub var latest: KeptGame? = if @saved.value?.ear.find(my_ears.ears) is none {
  none
} else {
  @saved.value
}

pub fn save(game: KeptGame?) {
  @latest = game
  @saved.set(game)
}

// This leaves storage alone, since the game that's there may be another tab's.
pub fn forget() { @latest = none }

// The slot's own notice would come back at every tip, and cover a phone's buttons.
task warn_if_not_kept {
  run while @saved.has_failed

  toasts.show("This browser wouldn't keep your game.", kind: :error, duration: 0s)
}
