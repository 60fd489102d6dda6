// The workshop's screen: the name, the board, the verdict and the tools.
import icons { Icon }
import /site/src/making/check { Fault, most_drops }
import /site/src/making/design { Design, Name, longest_name }
import /site/src/making/tools { Brush, Needs, Tool }
import /site/src/my_ears
import /site/src/rules/grid { Direction }
import /site/src/rules/solver { most_positions }
import /site/src/shapes/point { Point, at, center_of }
import /site/src/sharing
import /site/src/switching
import /site/src/workshop
import ./board { Board }

pub view Bench(design: Design) {
  live checking = my_ears.checker(design.drawing)
  live puzzle = if @checking.finding is :found(:passes(passed)) { some(passed) } else { none }
  live fault = if @checking.finding is :found(:has(found)) { some(found) } else { none }

  <NameField name={design.name}/>
  <Board
    drawing={design.drawing}
    flaw={if @fault is some(found) { place_of(found) } else { none }}
  />
  <p
    class="verdict"
    role="status"
    class.passes={@puzzle is not none}
    class.wrong={@fault is not none}
  >
    match @checking.finding {
      :found(:passes(passed)) => <b>"Par {passed.par}"</b>
      :found(:has(found)) => "{words_for(found)}"
      :under_way => "Checking…"
      :unavailable => "The check couldn't start. Reload the page to try again."
    }
  </p>
  <Palette/>
  <div class="deeds">
    <button disabled={not workshop.can_undo} on.click={workshop.take_back()}>
      <Icon name={icons.undo_2}/>"Undo"
    </button>
    <button
      disabled={@puzzle is none}
      on.click={if @puzzle is some(passed) { sharing.copy_link(design.name, passed) }}
    >
      <Icon name={icons.link}/>"Copy link"
    </button>
    <button
      class="go"
      disabled={@puzzle is none}
      on.click={switching.choose(:mine(workshop.id, @puzzle else return), by: :play_button)}
    >
      <Icon name={icons.play}/>"Play"
    </button>
  </div>
  <div class="stage"></div>
}

// What's typed stays in the field while it won't do as a name, and the ear keeps its last one.
view NameField(name: Text) {
  var refused: Text? = none

  <label class="naming">
    <span class.refused={@refused is not none}>
      if @refused is none { "Name" } else { "Use 1 to {longest_name} characters" }
    </span>
    <input
      aria-invalid={@refused is not none}
      autocomplete="off"
      value={@refused else name}
      on.input={
        @refused = none
        if Name.of(value) is some(typed) { workshop.rename(typed) } else { @refused = value }
      }
      on.blur={
        @refused = none
        workshop.end_gesture()
      }
    />
  </label>
}

view Palette() {
  live brush = workshop.brush

  <div class="toolbox" role="group" aria-label="Tools">
    for tool in Tool.all {
      <button
        class="tool-{tool.name}"
        aria-pressed={tool == @brush.tool}
        on.click={workshop.take_up(Brush { ..@brush, tool })}
      >
        <span class="swatch"></span>
        {tool.label}
      </button>
    }
    if @brush.tool == :ridge {
      <select
        aria-label="Arrow"
        value={@brush.arrow}
        on.change={workshop.take_up(Brush { ..@brush, arrow: value })}
      >
        for arrow in Direction.all {
          <option value={arrow.name}>"{sign_for(arrow)} {arrow.name}"</option>
        }
      </select>
    }
    if @brush.tool == :flap {
      <select
        aria-label="Drops to open it"
        value={@brush.needs}
        on.change={workshop.take_up(Brush { ..@brush, needs: value })}
      >
        for needs in 1..=9 { <option value="{needs}">"{needs}"</option> }
      </select>
    }
    <p class="by-pointer">{advice_for(@brush.tool)}</p>
    <p class="by-keys" id="board-keys">{key_advice_for(@brush.tool)}</p>
  </div>
}

table sign_for(arrow: Direction) -> Str {
  :up    => "↑"
  :right => "→"
  :down  => "↓"
  :left  => "←"
}

table advice_for(tool: Tool) -> Str {
  :canal   => "Drag to dig a passage, or tap to empty a cell."
  :drop    => "Tap a cell to put one drop in it."
  :ridge   => "Choose the arrow, and tap a cell."
  :spot    => "Tap a cell to make it ticklish."
  :flesh   => "Tap or drag to fill cells in."
  :passage => "Tap between two cells to join them."
  :wall    => "Tap a passage, flap or way out to shut it."
  :flap    => "Choose its number, and tap a cell's side."
  :way_out => "Tap a cell's side with no canal beyond it."
}

table key_advice_for(tool: Tool) -> Str {
  :canal or :passage         => "Arrows move, and Shift with an arrow digs."
  :wall or :flap or :way_out => "Arrows move. Shift and an arrow sets that side."
  else                       => "Arrows move, and Space fills the cell."
}

fn words_for(fault: Fault) -> Text {
  match fault {
    :no_drops => "There's no water. An ear needs 1 to {most_drops} drops."
    :too_many_drops(count) => "There are {count} drops. An ear needs 1 to {most_drops}."
    :no_way_out => "There's no way out for the water."
    :way_out_meets_canal(_) => "A way out's straight line to the rim meets canal."
    :ways_out_meet(_) => "A way out's straight line to the rim meets another way out."
    :ridge_has_no_wall(_) => "A ridge has no wall along its arrow to stand on."
    :ridge_has_no_fall(_) => "A ridge needs somewhere for water to fall on both sides."
    :not_at_rest(_) => "The water isn't at rest. The marked drop would run."
    :pours_through_flap(_) => "The water would pour through a flap before he's tipped."
    :lies_on_spot(_) => "Water lies on a ticklish spot. It spreads along a whole floor."
    :too_tangled => "This ear is too tangled, with over {most_positions.with_commas()} positions."
    :cannot_be_dried => "This ear can't be dried, however he's tipped."
  }
}

fn place_of(fault: Fault) -> Point? {
  match fault {
    :way_out_meets_canal(cell) | :ways_out_meet(cell) | :ridge_has_no_wall(cell) => center_of(cell)
    :ridge_has_no_fall(cell) | :not_at_rest(cell) | :lies_on_spot(cell) => center_of(cell)
    :pours_through_flap(cell) => center_of(cell) + at(0.0, 0.5)
    :no_drops | :too_many_drops(_) | :no_way_out | :too_tangled | :cannot_be_dried => none
  }
}
