// The part of the list that has the player's own ears.
import icons { Icon }
import widgets/dialog
import /site/src/making/shelf { MyEar }
import /site/src/my_ears
import /site/src/play
import /site/src/sharing
import /site/src/switching
import /site/src/workshop
import ./card { BestScore, Thumbnail }

// Hundreds of cards at once would freeze the page.
const cards_a_frame = 20

pub view MyEarList(on.close) {
  var most_cards = cards_a_frame

  task deal {
    run while @most_cards < my_ears.ears.size

    loop {
      _ = await Window.next_frame()
      @most_cards += cards_a_frame
    }
  }

  <section class="my-ears" aria-label="My ears" tabindex="-1">
    <header>
      <h3>"My ears"</h3>
      <button
        on.click={
          workshop.make_an_ear()
          on.close()
        }
      >
        <Icon name={icons.plus}/>"Make an ear"
      </button>
      <button
        on.click={
          workshop.copy_this_ear()
          on.close()
        }
      >
        <Icon name={icons.copy_plus}/>"Copy this ear"
      </button>
    </header>
    if my_ears.ears.is_empty() {
      <p>"The ears that you make, or that a friend sends, are kept here."</p>
    }
    <ul>
      for id in my_ears.ears.keys()[..min(@most_cards, my_ears.ears.size)] {
        ear = my_ears.ears.get(id) else continue
        <Card id={id} ear={ear} on.close={on.close()}/>
      }
    </ul>
  </section>
}

view Card(id: Text, ear: MyEar, on.close) {
  live checking = my_ears.checker(ear.design.drawing)
  live is_current = if workshop.is_open { workshop.id == id } else { play.my_id == id }

  // An ear that can't be played opens in the workshop, which says why.
  fn choose() {
    match @checking.finding {
      :under_way => return
      :found(:passes(puzzle)) => switching.choose(:mine(id, puzzle), by: :list)
      else => workshop.open(id)
    }

    on.close()
  }

  <li>
    <button
      class="choice"
      aria-current={@is_current}
      aria-busy={@checking.finding is :under_way}
      autofocus={@is_current}
      on.click={choose()}
    >
      <Thumbnail ear={ear.design.drawing.ear()}/>
      <span class="name">{ear.design.name}</span>
      match @checking.finding {
        :found(:passes(puzzle)) => <BestScore best={ear.best(puzzle.par)}/>
        :found(:has(_)) => <small>"Unfinished"</small>
        :under_way => <small>"Checking…"</small>
        :unavailable => <small>"Couldn't be checked"</small>
      }
    </button>
    <div class="actions">
      <button
        aria-label="Edit {ear.design.name}"
        data-tip="Edit"
        on.click={
          workshop.open(id)
          on.close()
        }
      >
        <Icon name={icons.pencil}/>
      </button>
      <button
        aria-label="Copy link to {ear.design.name}"
        data-tip="Copy link"
        disabled={@checking.finding is not :found(:passes(_))}
        on.click={
          if @checking.finding is :found(:passes(puzzle)) {
            sharing.copy_link(ear.design.name, puzzle)
          }
        }
      >
        <Icon name={icons.link}/>
      </button>
      <button
        aria-label="Delete {ear.design.name}"
        data-tip="Delete"
        on.click={ask_to_delete(id, ear.design.name)}
      >
        <Icon name={icons.trash_2}/>
      </button>
    </div>
  </li>
}

action ask_to_delete(id: Text, name: Text) {
  skip if running

  is_sure = await dialog.confirm(
    "Delete “{name}”?",
    detail: "Its drawing and its best score can't be brought back.",
    accept: "Delete",
    is_destructive: true,
  )
  if is_sure { switching.delete_ear(id) }
}
