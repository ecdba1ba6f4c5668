import test_tabs { BrowserTab, TestColor, css, wait }
import ./player { open_game, scene, walk }
import ./rules/temple { chambers }
import ./scene/lens { Lens, Place, Tilt }

with test_tabs

// The color at a place on the first chamber's floor, while that's close to level.
fn color_at(tab: BrowserTab, place: Place) -> TestColor {
  box = tab.bounding_box(css("#floor"))
  lens = Lens { width: box.width, height: box.height }.on(chambers[0].start.floor, Tilt {})
  tab.color_at(css("#floor"), lens.pixel(place).x, lens.pixel(place).y)
}

// Whether there's a moon-blue stone's face at this tile.
fn shows_moon(tab: BrowserTab, east: F64, north: F64) -> Bool {
  color = color_at(tab, Place { east: east + 0.2, north: north - 0.39, up: 0.17 })
  color.b > color.r + 30 and color.b > 85
}

test "walking far enough tips the floor, and the stone is drawn where it locks" {
  tab = open_game()
  walk(tab, "e")
  expect scene(tab)
    == "You are at 1 east. Moon is at 2 west 1 north, and belongs at 1 east 1 north."
  expect shows_moon(tab, -2.0, 1.0) and not shows_moon(tab, 1.0, 1.0)

  walk(tab, "ew")
  expect scene(tab) == "You are at 1 east. Moon is locked at 1 east 1 north."
  expect shows_moon(tab, 1.0, 1.0) and not shows_moon(tab, -2.0, 1.0)
}

test "W, A, S and D walk too, and the rim stops the explorer" {
  tab = open_game()
  for key in ["d", "s", "s", "s", "w", "a"] { tab.press(key) }
  wait(3s)
  expect scene(tab).starts_with("You are at 1 south.")
}
