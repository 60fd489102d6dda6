// Recognizes a painted digit. It takes the nearest of ten rough shapes, so as not to depend on one
// bold sans-serif font.
import /site/src/shapes/point { Point, at }

const shapes = """
  .###. +##+. +###+ +###+ ..##+ +###+ .+##+ ##### +###+ .###.
  ##.## ++#+. +..## +..## .+##+ +#... +#... ...## ##.## ##.#+
  ##.## .+#+. ...## ..+#+ .#+#+ +###+ ####+ ..+#+ +#+#+ #+.##
  ##.## .+#+. ..##+ .###+ #+.#+ ++.## ##.## ..##. +###+ ##.##
  ##.## .+#+. .##+. ...## ##### ...## ##.+# .+#+. ##.## +####
  ##.## .+#+. ##+.. +..## ++++# +..## +#.## .##.. ##.## ...#+
  .###. ##### ##### +###+ ...#+ +###+ .###. .#+.. +###+ +##+.
  """
const columns = 5
const rows = 7

// The samples across and down the box that a digit is looked for in.
const across = 15
const high = 18

// `is_ink` is given places in units of the font's size, from the middle of the digit. It's none if
// too little is written there.
pub fn read_digit(is_ink: fn(Point) -> Bool) -> Int? {
  var inked = List<(Int, Int)>()
  for y in 0..high {
    for x in 0..across {
      place = at(F64(2 * x + 1 - across), F64(2 * y + 1 - high)) * 0.0225
      if is_ink(place) { inked.push((x, y)) }
    }
  }

  if inked.size < across * high / 10 { return none }
  shades = shrunk(inked)
  List.filled_by(10, digit => digit).min_by(digit => difference(shades, digit))
}

// The box round the ink, as `columns` by `rows` shades from 0 to 100.
fn shrunk(inked: [(Int, Int)]) -> List<Int> {
  (xs, ys) = (inked.map(sample => sample.0), inked.map(sample => sample.1))
  (left, top) = (xs.min() else 0, ys.min() else 0)
  (width, height) = ((xs.max() else 0) + 1 - left, (ys.max() else 0) + 1 - top)
  var shades = List.filled(columns * rows, 0)
  for (x, y) in inked {
    for fine_y in (y - top) * rows..(y - top + 1) * rows {
      for fine_x in (x - left) * columns..(x - left + 1) * columns {
        shades[fine_y / height * columns + fine_x / width] += 1
      }
    }
  }

  shades.map(shade => 100 * shade / (width * height))
}

fn difference(shades: [Int], digit: Int) -> Int {
  lines = shapes.lines()
  var total = 0
  for i, shade in shades {
    total += (shade - shade_of(lines[i / columns][digit * (columns + 1) + i % columns])).pow(2)
  }

  total
}

table shade_of(mark: u8) -> Int {
  '#'  => 100
  '+'  => 50
  else => 0
}
