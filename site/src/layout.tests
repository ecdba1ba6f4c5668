// Whether the notices keep clear of the floor, and the messages of the buttons.
import test_tabs { BoundingBox, BrowserTab, css }
import ./helpers/builder { drawn, open_workshop, spot, tap_tile, trial_heading, verdict }
import ./helpers/floors { moon_floor }
import ./helpers/player {
  address_of, choose, heading, open_device, open_game, press_arrows, settle, steps_taken,
  swipe_east, walk,
}
import ./rules/floor { Floor }
import ./rules/temple { chambers }
import ./scene/lens { Lens, Place, Tilt }

with test_tabs

// The part of the window that holds every tile, and the tallest stone on any of them.
pub fn floor_box(tab: BrowserTab, floor: Floor, tilts: [Tilt]) -> BoundingBox {
  canvas = tab.bounding_box(css("#floor"))
  var left = canvas.width, right = 0.0, top = canvas.height, bottom = 0.0
  for tilt in tilts {
    lens = Lens { width: canvas.width, height: canvas.height }.on(floor, tilt)
    for corner in Place {}.square(F64(floor.radius) + 0.5) {
      for pixel in [lens.pixel(corner), lens.pixel(corner.raised(0.63))] {
        (left, right) = (min(left, pixel.x), max(right, pixel.x))
        (top, bottom) = (min(top, pixel.y), max(bottom, pixel.y))
      }
    }
  }

  BoundingBox { x: canvas.x + left, y: canvas.y + top, width: right - left, height: bottom - top }
}

test "on a small phone, a hint or a warning leaves the floor clear, and where it was" {
  set_time_limit(120s)
  (index, key, notice) = each(
    (15, "h", "Go 1 east, then 1 north, then 2 east. The door is 36 steps away."),
    (0, "up", "The door can't be opened from here."),
  )

  tab = open_game()
  tab.resize(360, 640)
  choose(tab, "{index + 1}. {chambers[index].key}")
  before = floor_box(tab, chambers[index].start.floor, [Tilt {}])
  tab.press(key)
  settle()
  expect tab.is_visible(notice) and not tab.bounding_box(css(".notice")).overlaps(before)
  expect floor_box(tab, chambers[index].start.floor, [Tilt {}]) == before
}

// No floor tips further than this.
fn steepest_tilts() -> List<Tilt> {
  [-0.17, 0.17].flat_map(east => [Tilt { east, north: -0.17 }, Tilt { east, north: 0.17 }])
}

// The floor is clear of everything that matches, however it's tipped, and hasn't moved.
fn expect_clear(tab: BrowserTab, target: Str, canvas: BoundingBox) {
  expect tab.bounding_box(css("#floor")) == canvas
  for chamber in [chambers[0], chambers[15]] {
    floor = floor_box(tab, chamber.start.floor, steepest_tilts())
    for box in tab.bounding_boxes(target) { expect not box.overlaps(floor) }
  }
}

// Nor is any of the notice cut off.
fn expect_notice(tab: BrowserTab, start: Str, canvas: BoundingBox) {
  expect tab.texts(css(".notice p"))[0].starts_with(start)
  expect_clear(tab, css(".notice, .notice > *"), canvas)
  frame = tab.bounding_box(css(".notice"))
  for box in tab.bounding_boxes(css(".notice > *")) {
    expect frame.y <= box.y and box.y + box.height <= frame.y + frame.height
  }
}

test "at any size, no notice of any kind covers the floor or moves it" {
  set_time_limit(120s)
  (width, height) = each(
    (360, 640),
    (390, 844),
    (640, 640),
    (641, 640),
    (768, 1024),
    (961, 1200),
    (1000, 640),
    (1920, 1080),
  )

  tab = open_game()
  tab.resize(width, height)
  canvas = tab.bounding_box(css("#floor"))
  expect_notice(tab, "Walk with", canvas)
  tab.store(:local, "records", "not what was saved")
  tab.reload()
  expect_clear(tab, css(".message"), canvas)
  tab.set_storage_full(true)
  press_arrows(tab, "e")
  expect_clear(tab, css("[role=alert]"), canvas)
  tab.set_storage_full(false)
  tab.reload()

  // This leads to the longest hint in Outweighed, which has eight legs.
  choose(tab, "13. Outweighed")
  outweighed = tab.bounding_box(css("#floor"))
  press_arrows(tab, "neeswsswwswnneenneewwnwwnw")
  tab.press("h")
  expect_notice(tab, "Go 1 east, then 1 south, then 2 east, then 1 south, then 1 east", outweighed)
  tab.press("r")
  press_arrows(tab, "w")
  tab.press("h")
  expect_notice(tab, "The door can't be opened", outweighed)
}

// `scope` is the page or a dialog. A message's own button doesn't count.
pub fn expect_buttons_clear(tab: BrowserTab, scope: Str) {
  buttons = tab.bounding_boxes(css("{scope} :is(button, input, select):not(.messages *)"))
  for message in tab.bounding_boxes(css("{scope} :is(.message, [role=alert])")) {
    for button in buttons { expect not message.overlaps(button) }
  }
}

pub fn is_in_window(box: BoundingBox, width: Int, height: Int) -> Bool {
  box.x >= 0.0
    and box.y >= 0.0
    and box.x + box.width <= F64(width)
    and box.y + box.height <= F64(height)
}

test "on a small phone, Undo, Restart and Hint can be seen and tapped while records are told of" {
  set_time_limit(120s)
  tab = open_game()
  tab.resize(360, 640)
  last_entered = each("The First Step", "The Swing", "The Sanctum")
  tab.store(:local, "records", `{"best":{"Two Slopes":1},"last_entered":"` + last_entered + `"}`)
  tab.reload()
  press_arrows(tab, "ew")
  for target in [css(".message"), css(".brief h2"), "Undo", "Restart", "Hint"] {
    expect is_in_window(tab.bounding_box(target), 360, 640)
  }

  tab.tap("Undo")
  expect steps_taken(tab) == "1"
  tab.tap("Restart")
  tab.tap("Hint")
  expect steps_taken(tab) == "0" and tab.has_text(css(".notice p"), "Go ")
  expect tab.is_visible("Some saved records couldn't be used.")
  tab.tap("Dismiss")
  expect tab.count(css(".message")) == 0
}

test "at any size, no message covers a button, on the page or in a dialog" {
  set_time_limit(120s)
  (width, height) = each((360, 640), (640, 360), (768, 1024), (1000, 640))
  tab = open_game()
  tab.resize(width, height)
  tab.store(:local, "records", "not what was saved")
  tab.reload()
  tab.set_storage_full(true)
  press_arrows(tab, "n")
  expect tab.count(css(".message")) == 1 and tab.count(css("[role=alert]")) == 1
  expect_buttons_clear(tab, "body")
  for key in ["c", "?"] {
    tab.press(key)
    expect tab.count(css("#notices [role=alert]")) == 0
    expect_buttons_clear(tab, "dialog")
    tab.press("escape")
  }
}

fn open_phone() -> BrowserTab {
  tab = open_game()
  tab.resize(360, 640)
  tab
}

fn expect_floor_and_verdict(tab: BrowserTab) {
  (canvas, words) = (tab.bounding_box(css("#draft")), tab.bounding_box(css(".verdict p")))
  expect is_in_window(canvas, 360, 640) and is_in_window(words, 360, 640)
  expect not words.overlaps(canvas) and words.height <= tab.bounding_box(css(".verdict")).height
  for corner in Place {}.square(4.5) {
    pixel = spot(tab, corner, radius: 4)
    expect 0.0 <= pixel.x <= canvas.width and 0.0 <= pixel.y <= canvas.height
  }
}

test "on a small phone, a post is moved by touch with the whole floor and the verdict in sight" {
  set_time_limit(120s)
  tab = open_phone()
  choose(tab, "16. The Sanctum")
  tab.tap("Chambers")
  tab.tap(css(".door b", text: "Workshop"))
  tab.tap("Copy chamber")
  sanctum = drawn(tab)
  expect verdict(tab) == "Ready. Par is 36." and not tab.overflows_horizontally(css("html"))
  expect_floor_and_verdict(tab)
  for box in tab.bounding_boxes(css(".tools button")) { expect is_in_window(box, 360, 640) }

  // The finger lands on the post's top.
  tap_tile(tab, 4.0, 4.0, radius: 4, up: 0.58)
  tap_tile(tab, 4.0, -4.0, radius: 4)
  expect drawn(tab) == sanctum
    .replace(" 4 east 4 north,", "")
    .replace("2 east 4 south.", "2 east 4 south, 4 east 4 south.")
  expect_floor_and_verdict(tab)
  tab.tap("Undo")
  expect drawn(tab) == sanctum and verdict(tab) == "Ready. Par is 36."
  expect_floor_and_verdict(tab)

  // This is about the longest verdict.
  tab.tap("Remove")
  for (east, north) in [(-3.0, -4.0), (1.0, 2.0), (4.0, 0.0), (-3.0, 3.0), (-4.0, -1.0)] {
    tap_tile(tab, east, north, radius: 4)
  }

  expect verdict(tab)
    == "Unfinished. There's no carving for the sun, the eye or the peak. "
      + "There's no stone for the leaf's carving or the moon's carving."
  expect_floor_and_verdict(tab)
}

test "a message covers none of the workshop's controls, and doesn't move its floor" {
  set_time_limit(120s)
  (width, height) = each((360, 640), (1000, 640))
  tab = open_game()
  tab.resize(width, height)
  open_workshop(tab)
  canvas = tab.bounding_box(css("#draft"))
  tab.visit("/#nothing")
  tab.set_storage_full(true)
  tab.click("Copy chamber")
  expect tab.count(css(".message")) == 1 and tab.count(css("[role=alert]")) == 1
  expect_buttons_clear(tab, "body")
  expect tab.bounding_box(css("#draft")) == canvas
  expect not tab.bounding_box(css(".messages")).overlaps(canvas)
}

test "the longest name leaves a small phone's buttons in sight, and fits the list" {
  set_time_limit(120s)
  tab = open_phone()
  name = each("W".repeat(12), "W".repeat(40), "🌙".repeat(40))
  tab.visit(address_of(name, moon_floor()))
  expect is_in_window(tab.bounding_box("Hint"), 360, 640)
  expect not tab.overflows_horizontally(css("html"))
  tab.tap("Chambers")
  tab.tap("Copy link to {name}")
  expect is_in_window(tab.bounding_box(css(".address")), 360, 640)
  expect not tab.overflows_horizontally(css(".my-chambers, .my-chambers li"))
}

// The page is at its top, so nothing had to be scrolled to.
fn expect_in_sight(tab: BrowserTab, targets: [Text]) {
  expect tab.bounding_box(css(".masthead")).y == 0.0 and not tab.overflows_horizontally(css("html"))
  for target in targets {
    for box in tab.bounding_boxes(target) { expect is_in_window(box, 360, 640) }
  }
}

test "on a small phone, a draft is tried, swiped and left by touch, with no scrolling" {
  set_time_limit(120s)
  tab = open_phone()
  choose(tab, "16. The Sanctum")
  open_workshop(tab)
  tab.tap("Copy chamber")
  sanctum = drawn(tab)
  expect verdict(tab) == "Ready. Par is 36."
  expect_floor_and_verdict(tab)
  expect_in_sight(tab, ["Try it", "Save and play"])
  tab.tap("Try it")
  swipe_east(tab)
  expect heading(tab) == trial_heading and steps_taken(tab) == "1"
  expect_in_sight(tab, [css("#floor"), "Back to the workshop", css(".tools button")])
  tab.tap("Back to the workshop")
  expect drawn(tab) == sanctum and verdict(tab) == "Ready. Par is 36."
  expect_floor_and_verdict(tab)
  expect_in_sight(tab, ["Try it", "Save and play"])
}

test "on a small phone, both ways back are in sight after a scroll, and no message covers them" {
  set_time_limit(120s)
  tab = open_phone()
  open_workshop(tab)
  tab.tap("Copy chamber")
  tab.focus("Back to The First Step")
  expect verdict(tab) == "Ready. Par is 4." and tab.bounding_box(css(".masthead")).y < 0.0
  tab.press("t")
  tab.visit("/#nothing")
  walk(tab, "eeww")
  expect tab.count(css(".message")) == 1 and tab.count("Back to the workshop") == 2
  expect_in_sight(tab, [css(".brief h2"), css(".victory button, .tools button")])
  expect_buttons_clear(tab, "body")
  expect not tab.bounding_box(css(".message")).overlaps(tab.bounding_box(css(".brief h2")))
}

test "on a touch screen, Undo, Restart and Hint aren't cut off in The First Step" {
  (width, height) = each((360, 640), (375, 667), (360, 740))
  tab = open_device(width, height)
  for target in ["Undo", "Restart", "Hint"] {
    expect is_in_window(tab.bounding_box(target), width, height)
  }
}
