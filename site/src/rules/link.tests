import ../helpers/floors { design_of, layout_of, moon_floor, random_layout }
import ./temple { chambers }

// These are written out by hand. Whatever else changes, they have to go on being read like this.
const moon_cells = "ooooooooo"
  + "ooooooooo"
  + "ooooooooo"
  + "ooMoomooo"
  + "ooooYoooo"
  + "ooooooooo"
  + "ooooooooo"
  + "ooooooooo"
  + "ooooooooo"

const sanctum_cells = "ooxoxooox"
  + "Eexoooxxo"
  + "oooxxMloo"
  + "ooooSomoo"
  + "ooooYooos"
  + "poooooooo"
  + "ooooxxooo"
  + "oxxooPxoo"
  + "xLooxoxoo"

test "links that have been sent go on meaning the same" {
  (design, link) = each(
    (design_of("Zoë & 月?", moon_floor()), "chamber=1.Wm_DqyAmIOaciD8.2.5.{moon_cells}"),
    (design_of("S", layout_of(chambers[15].start)), "chamber=1.Uw.4.7.{sanctum_cells}"),
  )

  expect read(link) == design and write(design) == link
}

test "any design comes back, from a link that needs no escapes" (seed: u32, text: Text) {
  design = Design { name: Name.of(text) else "x", layout: random_layout(seed, 4, 5) }
  expect read(write(design)) == design
  expect write(design).bytes
    .all(it => it is 'a'..='z' | 'A'..='Z' | '0'..='9' | '=' | '.' | '-' | '_')
}

test "a link that's cut off anywhere can't be read" {
  link = write(design_of("The moon floor", moon_floor()))
  for size in 0..link.size { expect read(link.first_bytes(size)) is none }
}

test "nor can one for something that the workshop wouldn't allow" {
  link = "chamber=1.Uw.2.5.{moon_cells}"
  expect read(link) is not none
  (part, altered) = each(
    ("=1.", "=2."),
    (".Uw.", ".."),
    (".Uw.", ".IA."),
    (".Uw.", "._w."),
    (".Uw.", ".{codec.base64_url("a".repeat(41))}."),
    (".2.5.", ".1.5."),
    (".2.5.", ".5.5."),
    (".2.5.", ".2.1."),
    (".2.5.", ".2.21."),
    (".2.5.", ".2.99999999999999999999."),
    ("oM", "xM"),
    ("Mo", "MM"),
    ("mo", "mm"),
    ("Yo", "YY"),
    ("Y", "o"),
    ("Y", "Yo"),
    ("Yo", "Y?"),
  )

  expect read(link.replace(part, altered)) is none
}

expect Name.of("月".repeat(40)) is not none and Name.of("🌙".repeat(40)) is not none
