// Whether the notices keep clear of the floor.
import test_tabs { BoundingBox, BrowserTab, css }
import ./player { choose, open_game, walk }
import ./rules/floor { Floor }
import ./rules/temple { chambers }
import ./scene/lens { Lens, Place, Tilt }

with test_tabs

// The part of the window that holds every tile, and the tallest stone on any of them.
fn floor_box(tab: BrowserTab, floor: Floor, tilts: [Tilt]) -> BoundingBox {
  canvas = tab.bounding_box(css("#floor"))
  var left = canvas.width, right = 0.0, top = canvas.height, bottom = 0.0
  for tilt in tilts {
    lens = Lens { width: canvas.width, height: canvas.height }.on(floor, tilt)
    for corner in Place {}.square(F64(floor.radius) + 0.5) {
      for pixel in [lens.pixel(corner), lens.pixel(corner.raised(0.63))] {
        (left, right) = (min(left, pixel.x), max(right, pixel.x))
        (top, bottom) = (min(top, pixel.y), max(bottom, pixel.y))
      }
    }
  }

  BoundingBox { x: canvas.x + left, y: canvas.y + top, width: right - left, height: bottom - top }
}

test "on a small phone, a hint or a warning leaves the floor clear, and where it was" {
  set_time_limit(120s)
  (index, key, notice) = each(
    (15, "h", "Go 1 east, then 1 north, then 2 east. The door is 36 steps away."),
    (0, "up", "The door can't be opened from here."),
  )

  tab = open_game()
  tab.resize(360, 640)
  choose(tab, "{index + 1}. {chambers[index].name}")
  before = floor_box(tab, chambers[index].start.floor, [Tilt {}])
  tab.press(key)
  walk(tab, "")
  expect tab.is_visible(notice) and not tab.bounding_box(css(".notice")).overlaps(before)
  expect floor_box(tab, chambers[index].start.floor, [Tilt {}]) == before
}
