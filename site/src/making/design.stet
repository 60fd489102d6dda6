// A drawing with its name, and the end of the link that holds them.
import codec
import json { Json }
import ./drawing { Drawing }

pub const longest_name = 30

pub type Name = Text where 1 <= it.char_count() <= longest_name and not it.is_blank()

pub data Design is Json { name: Name, drawing: Drawing }

const opening = "ear="

// What follows a link's `#`. The drawing always has the same length, and comes last, so a link
// that's cut short can't be taken for another ear.
pub fn Design.fragment(self) -> Text { "{opening}{codec.base64_url(@name)}.{@drawing.code()}" }

pub fn Design.from_fragment(fragment: [u8]) -> Design? {
  (name_part, code) = (try fragment.strip_prefix(opening)).cut('.')
  bytes = try codec.from_base64_exact(name_part, codec.base64_url_safe)
  Design { name: try Name.of(try bytes.utf8()), drawing: try Drawing.from_code(try code) }
}

// Whether this was meant for an ear, however little of it is left.
pub fn is_for_an_ear(fragment: Str) -> Bool {
  not fragment.is_empty() and (fragment.starts_with(opening) or opening.starts_with(fragment))
}

// A link opens exactly the ear that it came from.
pub proof fn reads_back(design: Design) {
  claim Design.from_fragment(design.fragment()) == design

  codec.base64_round_trip(design.name, codec.base64_url_safe)
}

// A link that's cut short opens no ear at all.
pub proof fn needs_every_character(design: Design, size: Size) {
  claim if size < design.fragment().size {
    Design.from_fragment(design.fragment().bytes[..size]) is none
  }
}
