// Reads each tile of the canvas back, and compares it with the room that's being played.
import test_tabs { BrowserTab, TestColor, css, wait }
import ./helpers/player { choose, open_game, press_arrows }
import ./rules/grid { Heading, Tile }
import ./rules/model { world_of }
import ./rules/room { Room }
import ./rules/step
import ./rules/stone { Stone }
import ./rules/temple { chambers }
import ./scene/hall { far_wall }
import ./scene/lens { Lens, Place, center_of }
import ./scene/playback { Playback }

with test_tabs

// With reduced motion the flames are still, so the page only paints when something moves.
fn open_chamber(index: Int) -> BrowserTab {
  tab = open_game()
  tab.set_reduced_motion(true)
  tab.resize(1100, 760)
  choose(tab, "{index + 1}. {chambers[index].key}")
  tab
}

// Waits for the picture to come to rest, and returns the lens that this room should be seen
// through.
fn settled_lens(tab: BrowserTab, room: Room) -> Lens {
  wait(4s)
  var playback = Playback(room)
  for _ in 0..8 { _ = playback.advance(0.5) }
  box = tab.bounding_box(css("#floor"))
  Lens { width: box.width, height: box.height }.on(room.floor, playback.tilt)
}

// `right` and `up` are for figures that face the camera, and are in tiles.
fn probe(tab: BrowserTab, lens: Lens, place: Place, right: F64 = 0.0, up: F64 = 0.0) -> TestColor {
  (pixel, scale) = (lens.pixel(place), lens.scale_at(place))
  tab.color_at(css("#floor"), pixel.x + right * scale, pixel.y - up * scale)
}

// Leaves are green, moons blue, suns yellow, eyes purple and peaks red, however they're lit.
fn hue_of(color: TestColor) -> Str {
  (r, g, b) = (color.r, color.g, color.b)
  if max(r, max(g, b)) - min(r, min(g, b)) < 12 { return "gray" }
  if g > r and g > b { return "leaf" }
  if b >= r {
    return if g > r { "moon" } else { "eye" }
  }

  if 2 * (g - b) > r - b { "sun" } else { "peak" }
}

// A carving is a dim patch of its color over a reddish shadow.
fn carving_of(color: TestColor) -> Str {
  if color.r > 110 { return "no" }
  hue_of(TestColor { r: color.r - 24, g: color.g - 16, b: color.b - 14 })
}

// A heavier stone is taller, and a locked one is lower and dimmer.
fn read_stone(tab: BrowserTab, lens: Lens, stone: Stone) -> Text {
  height = 0.3 + 0.11 * F64(stone.symbol.weight) - (if stone.is_locked() { 0.08 } else { 0.0 })
  top = center_of(stone.tile).raised(height)
  corner = probe(tab, lens, top + Place { east: -0.26, north: 0.26 })
  is_dim = max(corner.r, max(corner.g, corner.b)) < 180
  "{if is_dim { "locked" } else { "loose" }} {hue_of(corner)}"
}

// It looks near the north side of things, which their neighbors to the south can't hide.
fn expect_tile(tab: BrowserTab, lens: Lens, room: Room, tile: Tile) {
  center = center_of(tile)
  if room.stones.first_where(it => it.tile == tile) is some(stone) {
    state = if stone.tile == stone.carving { "locked" } else { "loose" }
    expect (tile, read_stone(tab, lens, stone)) == (tile, "{state} {stone.symbol.name}")
  } else if room.floor.posts.has(tile) {
    expect (tile, hue_of(probe(tab, lens, center.raised(0.58)))) == (tile, "gray")
  } else if room.explorer == tile {
    hat = probe(tab, lens, center, up: 0.78)
    expect 125 < hat.r < 155 and hat.b < 65
  } else if room.stones.first_where(it => it.carving == tile) is some(stone) {
    color = probe(tab, lens, center + Place { east: -0.3, north: 0.22 })
    expect (tile, carving_of(color)) == (tile, stone.symbol.name)
  } else {
    var world = world_of(room)
    world.explorer = (tile.east, tile.north)
    (east, north) = world.sums()
    shade = if max(east.abs(), north.abs()) > world.threshold { "dark" } else { "pale" }
    red = probe(tab, lens, center + Place { east: -0.35, north: 0.35 }).r
    expect (tile, if red > 190 { "pale" } else if red > 140 { "dark" } else { "covered" })
      == (tile, shade)
  }
}

fn lamps(tab: BrowserTab, lens: Lens, count: Int) -> List<Text> {
  wall = Lens { width: lens.width, height: lens.height }
  List.filled_by(count, index => {
    east = 0.58 * (F64(index) - F64(count - 1) / 2.0)
    color = probe(tab, wall, Place { east, north: far_wall, up: 2.66 }, right: -0.14, up: 0.14)
    if max(color.r, max(color.g, color.b)) > 170 { "{hue_of(color)}" } else { "unlit" }
  })
}

fn room_after(index: Int, letters: Str) -> Room {
  var room = copy chambers[index].start
  for letter in letters.bytes {
    heading = Heading.all.first_where(it => it.name[0] == letter) else panic("it isn't a heading")
    room = step.outcome(room, heading) else panic("a step is blocked")
  }

  room
}

fn expect_picture(tab: BrowserTab, room: Room) {
  lens = settled_lens(tab, room)
  for tile in room.floor.tiles() { expect_tile(tab, lens, room, tile) }
  expect lamps(tab, lens, room.stones.size)
    == room.stones.map(it => if it.tile == it.carving { "{it.symbol.name}" } else { "unlit" })
}

test "every chamber is drawn with its stones, carvings, posts and pale tiles in place" {
  set_time_limit(120s)
  index = each(0..16)
  expect_picture(open_chamber(index), chambers[index].start)
}

test "the picture follows a run in which some stones have locked, and follows it back" {
  set_time_limit(120s)
  (index, letters) = each((15, "eneenwwnsswwwwweeee"), (10, "eesswwwwnnnn"))
  tab = open_chamber(index)
  room = room_after(index, letters)
  expect room.stones.any(it => it.is_locked()) and not room.is_all_locked()
  press_arrows(tab, letters)
  expect_picture(tab, room)
  tab.press("r")
  expect_picture(tab, chambers[index].start)
}

test "a forecast has a token for each stone that would move, where that stone would stop" {
  set_time_limit(120s)
  tab = open_chamber(10)
  tab.press("h")
  expect tab.texts(css(".notice p")) == ["Go 2 east. The door is 20 steps away."]

  (start, end) = (chambers[10].start, room_after(10, "ee"))
  lens = settled_lens(tab, start)
  moved = end.stones.filter(stone => not start.stones.has(stone))
  expect moved.size > 1
  for stone in moved {
    color = probe(tab, lens, center_of(stone.tile), right: -0.13, up: 0.13)
    expect hue_of(color) == stone.symbol.name and max(color.r, max(color.g, color.b)) > 180
  }
}
