// Links to the player's own ears: copying one, and opening one.
import browser
import router
import widgets/toasts
import ./making/check { Puzzle }
import ./making/design { Design, Name, is_for_an_ear }
import ./my_ears
import ./switching

// A link that the browser wouldn't copy, for the player to copy by hand.
pub var uncopied: Text? = none

pub fn dismiss() { @uncopied = none }

// It takes a Puzzle, so that only an ear that has passed can be shared.
pub action copy_link(name: Name, puzzle: Frozen<Puzzle>) {
  restart if running

  fragment = Design { name, drawing: puzzle.drawing }.fragment()
  link = "{window.origin}{window.location.pathname}#{fragment}"
  if await Clipboard.write(link) {
    toasts.show("The link is copied. Send it to a friend!", kind: :success)
  } else {
    @uncopied = link
  }
}

task follow_link {
  restart on router.fragment()

  if not is_for_an_ear(router.fragment()) { return }
  design =
    Design.from_fragment(router.fragment()) else return refuse("It's been cut short or changed.")

  match await my_ears.checked(design.drawing) {
    some(:passes(puzzle)) => {
      switching.choose(:mine(my_ears.add_once(design), puzzle), by: :link)
      clear_address()
    }
    some(:has(_)) => refuse("Its ear doesn't pass the workshop's checks.")
    none => toasts.show(
      "This link's ear couldn't be checked. Reload to try again.",
      kind: :error,
      duration: 0s,
    )
  }
}

fn refuse(reason: Str) {
  toasts.show("This link is no good. {reason}", kind: :error, duration: 0s)
  switching.after_bad_link()
  clear_address()
}

// The link leaves the address, or else a reload would bring back an ear that has been deleted.
fn clear_address() {
  if Href.on_this_site(router.url.cut('#').0) is some(address) { router.replace(address) }
}
