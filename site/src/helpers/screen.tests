// Helpers that find where things are in the window.
import test_tabs { BoundingBox, BrowserTab, css }
import ../rules/floor { Floor }
import ../scene/lens { Lens, Place, Tilt }

pub fn is_in_window(box: BoundingBox, width: Int, height: Int) -> Bool {
  box.x >= 0.0
    and box.y >= 0.0
    and box.x + box.width <= F64(width)
    and box.y + box.height <= F64(height)
}

// The part of the window that holds every tile, and the tallest stone on any of them.
pub fn floor_box(tab: BrowserTab, floor: Floor, tilts: [Tilt]) -> BoundingBox {
  canvas = tab.bounding_box(css("#floor"))
  var left = canvas.width, right = 0.0, top = canvas.height, bottom = 0.0
  for tilt in tilts {
    lens = Lens { width: canvas.width, height: canvas.height }.on(floor, tilt)
    for corner in Place {}.square(F64(floor.radius) + 0.5) {
      for pixel in [lens.pixel(corner), lens.pixel(corner.raised(0.63))] {
        (left, right) = (min(left, pixel.x), max(right, pixel.x))
        (top, bottom) = (min(top, pixel.y), max(bottom, pixel.y))
      }
    }
  }

  BoundingBox { x: canvas.x + left, y: canvas.y + top, width: right - left, height: bottom - top }
}

// `scope` is the page or a dialog. A message's own button doesn't count.
pub fn expect_buttons_clear(tab: BrowserTab, scope: Str) {
  buttons = tab.bounding_boxes(css("{scope} :is(button, input, select):not(.messages *)"))
  for message in tab.bounding_boxes(css("{scope} :is(.message, [role=alert])")) {
    for button in buttons { expect not message.overlaps(button) }
  }
}
