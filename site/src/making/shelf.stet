// The ears that the player has made or been sent, each with its own best score.
import json { Json }
import /site/src/best { Best }
import /site/src/rules/game { Game }
import ./design { Design }
import ./drawing { Drawing }

// The fewest tips that this drawing has been won in.
data Record is Json { drawing: Drawing, tips: Int }

pub type MyEar { pub readonly design: Design, record: Record? = none }
pub MyEar is Json

// A record stays while the drawing is changed, so that Undo brings it back, but it doesn't count.
fn MyEar.saved_best(self) -> Int? {
  if @record is some(record) and record.drawing == @design.drawing { record.tips } else { none }
}

pub fn MyEar.best(self, par: Int) -> Best {
  claim result.is_read_from(@saved_best(), par)

  Best(@saved_best(), par)
}

// They're kept under random ids, in the order that they were added.
pub type Shelf { pub readonly ears: Map<Text, MyEar> = Map() }
pub Shelf is Json

pub fn Shelf.new() -> Shelf { Shelf {} }

pub fn Shelf.add(edit self, id: Str, design: Design) {
  claim @ears.get(id) is some(ear) and ear.design == design and ear.saved_best() is none
  claim differ_only_at(id, old self, self)

  @ears[id] = MyEar { design }
}

// Adds the design under `new_id`, unless it's here already, and returns the id that it has.
pub fn Shelf.add_once(edit self, new_id: Str, design: Design) -> Text {
  claim @ears.get(result)?.design == design
  claim if any _, ear in old @ears { ear.design == design } { identical(self, old self) }
  claim differ_only_at(new_id, old self, self)

  for id, ear in @ears {
    if ear.design == design { return id }
  }

  @add(new_id, design)
  new_id
}

// Another tab may have deleted the ear, and then it stays deleted.
pub fn Shelf.redesign(edit self, id: Str, design: Design) {
  claim differ_only_at(id, old self, self) and @ears.has(id) == (old @ears).has(id)

  // A best holds through a renaming, and never counts for a changed drawing.
  claim if (old @ears).get(id) is some(was) and @ears.get(id) is some(now) {
    now.design == design
      and if design.drawing == was.design.drawing {
        now.saved_best() == was.saved_best()
      } else {
        now.saved_best() is none or was.record?.drawing == design.drawing
      }
  }

  if edit @ears.get(id) is some(ear) { ear.design = design }
}

pub fn Shelf.remove(edit self, id: Str) {
  claim not @ears.has(id) and differ_only_at(id, old self, self)

  @ears.retain((other, _) => other != id)
}

// A win counts only if it was in the ear as that's drawn now, which another tab may have changed.
pub fn Shelf.record_win(edit self, id: Str, won: Game, par: Int) {
  proved require won.status() == :dry
  claim differ_only_at(id, old self, self) and @ears.has(id) == (old @ears).has(id)
  claim if (old @ears).get(id) is some(was) and @ears.get(id) is some(now) {
    if was.design.drawing.ear() == won.course.ear.value {
      now.design == was.design
        and now.saved_best() == min(won.tips, was.best(par).tips else won.tips)
    } else {
      now == was
    }
  }

  if edit @ears.get(id) is some(ear) and ear.design.drawing.ear() == won.course.ear.value {
    tips = ear.best(par).after_win(won.tips)
    ear.record = Record { drawing: ear.design.drawing, tips }
  }
}

spec fn differ_only_at(id: Str, before: Shelf, after: Shelf) -> Bool {
  every other: Text {
    other == id or after.ears.get(other) == before.ears.get(other)
  }
}
