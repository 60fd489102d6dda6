import ./examples { any_drawing, two_cups }

test "a link that was sent in this form still opens" {
  fills = "cccxxxx" + "oooxxxx" + "x".repeat(35)
  upright = "w001wwww" + "ww0wwwww" + "w".repeat(40)
  level = "w0wwwwww".repeat(2) + "w".repeat(40)
  design = Design { name: "Zoë", drawing: two_cups(1) }
  expect design.fragment() == "ear=Wm_Dqw.{fills}{upright}{level}"
  expect Design.from_fragment(design.fragment()) == design
}

test "a link holds just its design, and nothing if it's cut anywhere" (
  name: Text,
  changes: [(u8, u8); 60],
) {
  design = Design { name: Name.of(name) else "#1 100% <b>&.", drawing: any_drawing(changes) }
  fragment = design.fragment()
  expect Design.from_fragment(fragment) == design
  for size in 1..fragment.size {
    expect Design.from_fragment(fragment[..size]) is none and is_for_an_ear(fragment[..size])
  }
}

test "a link is refused if its name or its drawing couldn't have been made" {
  code = two_cups(1).code()
  for name in ["", "   ", "x".repeat(31)] {
    expect Design.from_fragment("ear={codec.base64_url(name)}.{code}") is none
  }

  expect Design.from_fragment("ear=_w.{code}") is none
  for wrong in [code + "w", "?" + code[1..], code[..code.size - 1] + "0"] {
    expect Design.from_fragment("ear=eA.{wrong}") is none
  }

  expect Design.from_fragment("ear=eA.{code}")?.name == "x"
}

test "a name is counted in characters, and not in bytes" {
  expect Name.of("🌊".repeat(30)) is not none and Name.of("🌊".repeat(31)) is none
}

expect not is_for_an_ear("") and not is_for_an_ear("top")
