// Helpers that use the workshop, and try its draft, as a person would.
import test_tabs { BrowserTab, css, wait }
import ../rules/floor { Floor, Radius }
import ../scene/lens { Pixel, Place, Tilt }
import ../scene/sketch
import ./player { heading, open_game, press_keys }

pub fn open_workshop(tab: BrowserTab) {
  tab.press("c")
  tab.click(css(".door b", text: "Workshop"))
}

pub fn open_empty_draft() -> BrowserTab {
  tab = open_game()
  open_workshop(tab)
  tab
}

// The cursor is left on the pivot.
pub fn open_moon_draft() -> BrowserTab {
  tab = open_empty_draft()
  tab.click("Copy chamber")
  tab
}

// What the workshop's canvas says that it shows.
pub fn drawn(tab: BrowserTab) -> Text {
  tab.attribute(css("#draft"), "aria-label") else panic("the canvas has no label")
}

pub const empty_drawn = "A floor of 5 by 5 tiles. You start at the pivot."

pub const moon_drawn =
  empty_drawn + " The moon is at 2 west 1 north. The moon's carving is at 1 east 1 north."

pub fn sums(tab: BrowserTab) -> List<Text> { tab.texts(css(".brief .score dd")) }

// It starts from an empty floor, and leaves the cursor on the carving.
pub fn build_moon_floor(tab: BrowserTab) {
  press_keys(tab, "left left up m right right right shift+m")
}

// Where a place on a draft's floor is on the canvas.
pub fn spot(tab: BrowserTab, place: Place, radius: Radius = 2) -> Pixel {
  box = tab.bounding_box(css("#draft"))
  floor = Floor { radius, threshold: 5, posts: [] }
  sketch.lens_for(box.width, box.height).on(floor, Tilt {}).pixel(place)
}

pub fn point_at(tab: BrowserTab, east: F64, north: F64) {
  pixel = spot(tab, Place { east, north })
  tab.point_at(css("#draft"), pixel.x, pixel.y)
}

pub fn click_tile(tab: BrowserTab, east: F64, north: F64) {
  point_at(tab, east, north)
  tab.pointer_down()
  tab.pointer_up()
}

pub fn verdict(tab: BrowserTab) -> Text {
  wait(50ms)
  tab.texts(css(".verdict p"))[0]
}

// A tap, on the top of whatever is standing on the tile if `up` is its height.
pub fn tap_tile(tab: BrowserTab, east: F64, north: F64, radius: Radius = 2, up: F64 = 0.0) {
  pixel = spot(tab, Place { east, north, up }, radius: radius)
  tab.finger_down(css("#draft"), pixel.x, pixel.y)
  tab.finger_up()
}

pub fn save_as(tab: BrowserTab, name: Str) {
  tab.type("Name", name)
  expect verdict(tab).starts_with("Ready.")
  tab.click("Save and play")
}

pub const trial_heading = "Trial of your draft"

pub fn try_draft(tab: BrowserTab) {
  expect verdict(tab).starts_with("Ready.")
  tab.click("Try it")
  expect heading(tab) == trial_heading
}

pub fn go_back(tab: BrowserTab) {
  tab.click(css(".tools button", text: "Back to the workshop"))
}
