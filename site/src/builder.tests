// Helpers that use the workshop as a person would.
import test_tabs { BrowserTab, css, wait }
import ./rules/floor { Floor, Radius }
import ./scene/lens { Pixel, Place, Tilt }
import ./scene/sketch

pub fn open_workshop(tab: BrowserTab) {
  tab.press("c")
  tab.click(css(".door b", text: "Workshop"))
}

// What the workshop's canvas says that it shows.
pub fn drawn(tab: BrowserTab) -> Text {
  tab.attribute(css("#draft"), "aria-label") else panic("the canvas has no label")
}

pub fn sums(tab: BrowserTab) -> List<Text> { tab.texts(css(".brief .score dd")) }

// Presses keys such as "left left m", one after another.
pub fn press_keys(tab: BrowserTab, keys: Str) {
  for key in keys.split(' ') { tab.press(key) }
}

// It starts from an empty floor, and leaves the cursor on the carving.
pub fn build_moon_floor(tab: BrowserTab) {
  press_keys(tab, "left left up m right right right shift+m")
}

// Where a place on a draft's floor is on the canvas.
pub fn spot(tab: BrowserTab, place: Place, radius: Radius = 2) -> Pixel {
  box = tab.bounding_box(css("#draft"))
  floor = Floor { radius, threshold: 5, posts: [] }
  sketch.lens_for(box.width, box.height).on(floor, Tilt {}).pixel(place)
}

pub fn point_at(tab: BrowserTab, east: F64, north: F64) {
  pixel = spot(tab, Place { east, north })
  tab.point_at(css("#draft"), pixel.x, pixel.y)
}

pub fn click_tile(tab: BrowserTab, east: F64, north: F64) {
  point_at(tab, east, north)
  tab.pointer_down()
  tab.pointer_up()
}

pub fn verdict(tab: BrowserTab) -> Text {
  wait(50ms)
  tab.texts(css(".verdict p"))[0]
}

// A tap, on the top of whatever is standing on the tile if `up` is its height.
pub fn tap_tile(tab: BrowserTab, east: F64, north: F64, radius: Radius = 2, up: F64 = 0.0) {
  pixel = spot(tab, Place { east, north, up }, radius: radius)
  tab.finger_down(css("#draft"), pixel.x, pixel.y)
  tab.finger_up()
}
