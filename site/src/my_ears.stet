// The player's own ears, which are saved apart from the records of the 18.
import page
import storage
import worker
import ./making/check { Verdict, plain_fault }
import ./making/design { Design }
import ./making/drawing { Drawing }
import ./making/shelf { Shelf }
import ./rules/game { Game }

live saved = storage.slot("my-ears", Shelf())
pub live ears = @saved.value.ears

// These two return the ear's id.
pub fn add(design: Design) -> Text {
  id = page.uuid()
  save(it => it.add(id, design))
  id
}

pub fn add_once(design: Design) -> Text {
  id = page.uuid()
  save(it => it.add_once(id, design))
}

pub fn redesign(id: Text, design: Design) { save(it => it.redesign(id, design)) }
pub fn remove(id: Text) { save(it => it.remove(id)) }

pub fn save_win(id: Text, won: Game, par: Int) {
  proved require won.status() == :dry

  save(it => it.record_win(id, won, par))
}

fn save<R: Owned>(change: pure fn(edit Shelf) -> R) -> R { @saved.change(change) }

// It's none if the browser couldn't start the check.
pub fn checked(drawing: Drawing) -> Verdict? { await worker.run(() => check.check(drawing)) }

pub type Finding = under_way | unavailable | found(Verdict)

// Keeps checking a drawing as it changes. What it finds is never about an earlier one.
pub helper checker(drawing: Drawing) {
  var latest: (Drawing, Verdict?)? = none
  live fault = plain_fault(drawing)

  pub live finding: Finding = match (@fault, @latest) {
    (some(plain), _) => :found(:has(plain))
    (_, some((subject, some(verdict)))) if subject == drawing => :found(verdict)
    (_, some((subject, none))) if subject == drawing => :unavailable
    else => :under_way
  }

  task search {
    run while @fault is none
    restart on drawing

    subject = copy drawing
    verdict = await checked(subject)
    @latest = (subject, verdict)
  }
}
