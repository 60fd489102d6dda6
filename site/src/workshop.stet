// The ear that's being drawn, and all that the maker can do to it. Each change is saved at once.
import extra/undo
import ./making/design { Design, Name }
import ./making/drawing { Drawing, Square, next_square, squares }
import ./making/tools { Brush, Touch }
import ./motion/show { Show }
import ./my_ears
import ./play
import ./rules/game { Game }
import ./rules/grid { Direction }

// These outlast a visit, so that Undo still works after trying the ear out.
pub var id = ""
var history = undo.History<Design>.new()
var last_made: Design? = none

var is_wanted = false

// It's none while the workshop is shut, or if another tab has deleted the ear.
pub live design: Design? = if @is_wanted { my_ears.ears.get(@id)?.design } else { none }
pub live is_open = @design is not none
pub live preview = @design.map(now => Show(Game(now.drawing.ear())))

// Undo mustn't erase what another tab has done since.
pub live can_undo = @history.can_undo() and @design == @last_made

pub var brush = Brush {}
pub var cursor: Square = squares[0]

// A whole drag, or a burst of typing, is one change.
type Gesture = single | drag | typing
var gesture = Gesture.single

pub fn open(chosen: Text) {
  if chosen != @id {
    @history.clear()
    @brush = Brush {}
    @cursor = squares[0]
  }

  @id = chosen
  @is_wanted = true
  end_gesture()
}

pub fn close() { @is_wanted = false }

pub fn make_an_ear() {
  open(my_ears.add(Design { name: "My ear", drawing: Drawing() }))
}

pub fn copy_this_ear() { open(my_ears.add(@design else play.design())) }

pub fn take_up(chosen: Brush) { @brush = chosen }
pub fn point_at(square: Square) { @cursor = square }

pub fn move(direction: Direction) { @cursor = next_square(@cursor, direction) else return }

// The cursor goes to the square that's touched, and then onward with a tool that travels.
pub fn touch(made: Touch) {
  match made {
    :drag(from, way) if @brush.tool.travels => {
      change(:drag, (edit now) => @brush.touch(edit now.drawing, made))
      @cursor = next_square(from, way) else from
    }
    :drag(square, _) | :tap(square, _) => {
      change(:single, (edit now) => @brush.touch(edit now.drawing, made))
      @cursor = square
    }
  }
}

pub fn rename(name: Name) { change(:typing, (edit now) => now.name = name) }
pub fn end_gesture() { @gesture = :single }

pub fn take_back() {
  if not @can_undo { return }
  var earlier = copy @design else return
  @history.undo(edit earlier)
  end_gesture()
  save(earlier)
}

fn change(part_of: Gesture, make: fn(edit Design)) {
  before = @design else return
  var after = copy before
  make(edit after)
  if after == before { return }
  if before != @last_made {
    @history.clear()
    end_gesture()
  }

  if part_of == :single or part_of != @gesture { @history.record(before) }
  @gesture = part_of
  save(after)
}

fn save(made: Design) {
  @last_made = made
  my_ears.redesign(@id, made)
}
