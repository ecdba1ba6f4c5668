// Whether the notices keep clear of the floor, and the messages of the buttons.
import test_tabs { BoundingBox, BrowserTab, css }
import ./helpers/builder { open_workshop }
import ./helpers/player { choose, open_game, press_arrows, settle }
import ./helpers/screen { expect_buttons_clear, floor_box }
import ./rules/temple { chambers }
import ./scene/lens { Tilt }

with test_tabs

test "on a small phone, a hint or a warning leaves the floor clear, and where it was" {
  set_time_limit(120s)
  (index, key, notice) = each(
    (15, "h", "Go 1 east, then 1 north, then 2 east. The door is 36 steps away."),
    (0, "up", "The door can't be opened from here."),
  )

  tab = open_game()
  tab.resize(360, 640)
  choose(tab, "{index + 1}. {chambers[index].key}")
  before = floor_box(tab, chambers[index].start.floor, [Tilt {}])
  tab.press(key)
  settle()
  expect tab.is_visible(notice) and not tab.bounding_box(css(".notice")).overlaps(before)
  expect floor_box(tab, chambers[index].start.floor, [Tilt {}]) == before
}

// No floor tips further than this.
fn steepest_tilts() -> List<Tilt> {
  [-0.17, 0.17].flat_map(east => [Tilt { east, north: -0.17 }, Tilt { east, north: 0.17 }])
}

// The floor is clear of everything that matches, however it's tipped, and hasn't moved.
fn expect_clear(tab: BrowserTab, target: Str, canvas: BoundingBox) {
  expect tab.bounding_box(css("#floor")) == canvas
  for chamber in [chambers[0], chambers[15]] {
    floor = floor_box(tab, chamber.start.floor, steepest_tilts())
    for box in tab.bounding_boxes(target) { expect not box.overlaps(floor) }
  }
}

// Nor is any of the notice cut off.
fn expect_notice(tab: BrowserTab, start: Str, canvas: BoundingBox) {
  expect tab.texts(css(".notice p"))[0].starts_with(start)
  expect_clear(tab, css(".notice, .notice > *"), canvas)
  frame = tab.bounding_box(css(".notice"))
  for box in tab.bounding_boxes(css(".notice > *")) {
    expect frame.y <= box.y and box.y + box.height <= frame.y + frame.height
  }
}

test "at any size, no notice of any kind covers the floor or moves it" {
  set_time_limit(120s)
  (width, height) = each(
    (360, 640),
    (390, 844),
    (640, 640),
    (641, 640),
    (768, 1024),
    (961, 1200),
    (1000, 640),
    (1920, 1080),
  )

  tab = open_game()
  tab.resize(width, height)
  canvas = tab.bounding_box(css("#floor"))
  expect_notice(tab, "Walk with", canvas)
  tab.store(:local, "records", "not what was saved")
  tab.reload()
  expect_clear(tab, css(".message"), canvas)
  tab.set_storage_full(true)
  press_arrows(tab, "e")
  expect_clear(tab, css("[role=alert]"), canvas)
  tab.set_storage_full(false)
  tab.reload()

  // This leads to the longest hint in Outweighed, which has eight legs.
  choose(tab, "13. Outweighed")
  outweighed = tab.bounding_box(css("#floor"))
  press_arrows(tab, "neeswsswwswnneenneewwnwwnw")
  tab.press("h")
  expect_notice(tab, "Go 1 east, then 1 south, then 2 east, then 1 south, then 1 east", outweighed)
  tab.press("r")
  press_arrows(tab, "w")
  tab.press("h")
  expect_notice(tab, "The door can't be opened", outweighed)
}

test "at any size, no message covers a button, on the page or in a dialog" {
  set_time_limit(120s)
  (width, height) = each((360, 640), (640, 360), (768, 1024), (1000, 640))
  tab = open_game()
  tab.resize(width, height)
  tab.store(:local, "records", "not what was saved")
  tab.reload()
  tab.set_storage_full(true)
  press_arrows(tab, "n")
  expect tab.count(css(".message")) == 1 and tab.count(css("[role=alert]")) == 1
  expect_buttons_clear(tab, "body")
  for key in ["c", "?"] {
    tab.press(key)
    expect tab.count(css("#notices [role=alert]")) == 0
    expect_buttons_clear(tab, "dialog")
    tab.press("escape")
  }
}

test "a message covers none of the workshop's controls, and doesn't move its floor" {
  set_time_limit(120s)
  (width, height) = each((360, 640), (1000, 640))
  tab = open_game()
  tab.resize(width, height)
  open_workshop(tab)
  canvas = tab.bounding_box(css("#draft"))
  tab.visit("/#nothing")
  tab.set_storage_full(true)
  tab.click("Copy chamber")
  expect tab.count(css(".message")) == 1 and tab.count(css("[role=alert]")) == 1
  expect_buttons_clear(tab, "body")
  expect tab.bounding_box(css("#draft")) == canvas
  expect not tab.bounding_box(css(".messages")).overlaps(canvas)
}
