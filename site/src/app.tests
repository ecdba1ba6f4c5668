import test_tabs { BrowserTab, TestColor, css, wait }
import ./helpers/builder { build_moon_floor, open_workshop, verdict }
import ./helpers/player { color_at, copy_link, heading, open_game, scene, score, settle, walk }
import ./scene/hall { far_wall }
import ./scene/lens { Lens, Place, Tilt }

with test_tabs

// Whether a moon-blue stone is on this tile. It looks at the top, which the explorer can't hide.
fn shows_moon(tab: BrowserTab, tilt: Tilt, east: F64, north: F64) -> Bool {
  color = color_at(tab, tilt, Place { east: east + 0.24, north: north + 0.22, up: 0.36 })
  color.b > color.r + 30 and color.b > 85
}

test "walking far enough tips the floor, and the stone is drawn where it locks" {
  tab = open_game()
  walk(tab, "e")
  expect scene(tab)
    == "You are at 1 east. Moon is at 2 west 1 north, and belongs at 1 east 1 north."
  holding = Tilt { east: 0.02 }
  expect shows_moon(tab, holding, -2.0, 1.0) and not shows_moon(tab, holding, 1.0, 1.0)

  walk(tab, "ew")
  expect scene(tab) == "You are at 1 east. Moon is locked at 1 east 1 north."
  tipped = Tilt { east: 0.1 }
  expect shows_moon(tab, tipped, 1.0, 1.0) and not shows_moon(tab, tipped, -2.0, 1.0)
}

// A letter for each tile in the row just south of the pivot, from the west.
fn pale_or_dark(tab: BrowserTab, tilt: Tilt) -> Text {
  reds =
    List.filled_by(5, column => color_at(tab, tilt, Place { east: F64(column - 2), north: -1.0 }).r)
  reds.map(red => if red > 190 { "p" } else { "d" }).join("")
}

test "the pale tiles are those that wouldn't tip the floor, and they follow the stones" {
  tab = open_game()
  settle()

  // The moon adds −2 to the eastward sum, so one step west would make it −7.
  expect pale_or_dark(tab, Tilt {}) == "ddppd"

  // Once it's locked it adds 1, so one step east makes it 6.
  walk(tab, "ee")
  expect pale_or_dark(tab, Tilt { east: 0.12 }) == "dppdd"
}

test "W, A, S and D walk too, and the rim stops the explorer" {
  tab = open_game()
  for key in ["d", "s", "s", "s", "w", "a"] { tab.press(key) }
  settle()
  expect scene(tab).starts_with("You are at 1 south.")
}

fn wall_color(tab: BrowserTab, east: F64, up: F64) -> TestColor {
  box = tab.bounding_box(css("#floor"))
  pixel = Lens { width: box.width, height: box.height }.pixel(Place { east, north: far_wall, up })
  tab.color_at(css("#floor"), pixel.x, pixel.y)
}

fn is_doorway_bright(tab: BrowserTab) -> Bool { wall_color(tab, 0.6, 0.5).g > 220 }

test "the carving, the arrows, the rim and the door's lamp show what they should" {
  tab = open_game()
  settle()
  resting = Tilt { east: -0.012, north: 0.006 }
  expect color_at(tab, resting, Place { east: 1.28, north: 0.75 }).r < 100
  expect color_at(tab, resting, Place { east: 2.28, north: 0.75 }).r > 130

  // The tile 2 east has an arrow on its east side, and none on its west.
  expect color_at(tab, resting, Place { east: 2.31 }).r < 130
  expect color_at(tab, resting, Place { east: 1.69 }).r > 140

  (east_rim, west_rim) = (Place { east: 2.685, north: -1.5 }, Place { east: -2.685, north: -1.5 })
  expect color_at(tab, resting, east_rim).r < 130 and wall_color(tab, 0.18, 2.66).b < 100

  walk(tab, "ee")
  tipped = Tilt { east: 0.12, north: 0.006 }
  expect color_at(tab, tipped, east_rim).r > 230 and color_at(tab, tipped, west_rim).r < 130
  expect wall_color(tab, 0.18, 2.66).b > 200
}

test "the door stays shut while the floor leans, and opens once it's level" {
  tab = open_game()
  walk(tab, "eew")
  expect not is_doorway_bright(tab)
  walk(tab, "w")
  expect is_doorway_bright(tab)

  // The chamber is over, so the explorer stays put.
  walk(tab, "n")
  expect is_doorway_bright(tab) and scene(tab).starts_with("You are at the pivot.")
}

test "the sound can be turned off, and stays off after a reload" {
  tab = open_game()
  tab.click("Turn sound off")
  tab.reload()
  expect tab.is_visible("Turn sound on")
  tab.press("m")
  expect tab.is_visible("Turn sound off")
}

test "the first screen says how to move, and the help gives the rules and the keys" {
  tab = open_game()
  expect tab.is_visible("Walk with the arrow keys, or click or tap a tile.")
  walk(tab, "e")
  expect tab.count(css(".notice p")) == 0

  tab.press("?")
  expect tab.has_text(css(".help"), "You weigh 5") and tab.has_text(css(".help"), "Step north")
  tab.click("Close")
  expect tab.count(css(".help")) == 0
}

test "the example in README.md runs as it's shown" {
  set_time_limit(120s)
  tab = open_game()
  walk(tab, "eeww")
  expect tab.is_visible("The door opens")
  open_workshop(tab)
  build_moon_floor(tab)
  expect verdict(tab) == "Ready. Par is 4."
  tab.click("Save and play")
  friend = open_game(address: copy_link(tab, "My chamber"), browser: "friend")
  expect heading(friend) == "My chamber" and score(friend) == ["0", "4"]
}

test "clicking and reloading at random never breaks the page" {
  set_time_limit(120s)
  open_game().run_random_steps(40)
}

test "with reduced motion the camera is still, and a sleeping picture wakes for each change" {
  tab = open_game()
  tab.set_reduced_motion(true)
  wait(500ms)
  expect shows_moon(tab, Tilt {}, -2.0, 1.0)

  settle()
  walk(tab, "ee")
  expect shows_moon(tab, Tilt { east: 0.12 }, 1.0, 1.0)
  tab.press("z")
  wait(1s)
  expect shows_moon(tab, Tilt { east: 0.02 }, -2.0, 1.0)
}
