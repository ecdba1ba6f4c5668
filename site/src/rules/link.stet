// Writes a layout as a code, and a named one as the part of a link after its `#`:
//
//     chamber=1.NAME.RADIUS.THRESHOLD.CELLS
//
// NAME is in base64, and CELLS has a letter for each cell. They come last and are always as many,
// so a link that's cut off anywhere can't be read. Links that have been sent must work for good,
// and bests are saved under these codes, so a new format needs a new number beside this one.
import codec
import ./layout { Cell, Layout, LayoutThreshold, LayoutRadius }
import ./stone { Symbol }

const prefix = "chamber=1."

// What a player calls a chamber that they've built.
pub type Name = Text where 1 <= it.char_count() <= 40 and not it.is_blank()

pub data Design { name: Name, layout: Layout }

table letter_of(cell: Cell) -> Ascii {
  :bare           => 'o'
  :post           => 'x'
  :explorer       => 'Y'
  :stone(:leaf)   => 'L'
  :stone(:moon)   => 'M'
  :stone(:sun)    => 'S'
  :stone(:eye)    => 'E'
  :stone(:peak)   => 'P'
  :carving(:leaf) => 'l'
  :carving(:moon) => 'm'
  :carving(:sun)  => 's'
  :carving(:eye)  => 'e'
  :carving(:peak) => 'p'
}

table cell_of(letter: u8) -> Cell? {
  'o'  => :bare
  'x'  => :post
  'Y'  => :explorer
  'L'  => :stone(:leaf)
  'M'  => :stone(:moon)
  'S'  => :stone(:sun)
  'E'  => :stone(:eye)
  'P'  => :stone(:peak)
  'l'  => :carving(:leaf)
  'm'  => :carving(:moon)
  's'  => :carving(:sun)
  'e'  => :carving(:eye)
  'p'  => :carving(:peak)
  else => none
}

pub fn code_of(layout: Layout) -> Text {
  claim layout_in(result) == layout

  "{layout.radius}.{layout.threshold}.{layout.cells.map(letter_of).as_str()}"
}

pub fn layout_in(code: Str) -> Layout? {
  (radius, some(rest)) = code.cut('.') else return none
  (threshold, some(letters)) = rest.cut('.') else return none
  if letters.bytes.any(letter => cell_of(letter) is none) { return none }
  cells = letters.bytes.map(letter => cell_of(letter) else :bare)
  Layout.of(
    try LayoutRadius.of(try radius.to_int()),
    try LayoutThreshold.of(try threshold.to_int()),
    cells,
  )
}

pub fn write(design: Design) -> Text {
  claim read(result) == design

  "{prefix}{codec.base64_url(design.name)}.{code_of(design.layout)}"
}

// This doesn't judge the layout.
pub fn read(fragment: Str) -> Design? {
  (encoded, some(code)) = (try fragment.strip_prefix(prefix)).cut('.') else return none
  bytes = try codec.from_base64_exact(encoded, codec.base64_url_safe)
  Design { name: try Name.of(try bytes.utf8()), layout: try layout_in(code) }
}
