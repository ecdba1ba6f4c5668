// Whatever is being played, its buttons and its whole floor are in the window together.
import test_tabs { BrowserTab, css, wait }
import ./helpers/builder { drawn, open_workshop, spot, tap_tile, trial_heading, verdict }
import ./helpers/floors { moon_floor, moon_floor_at }
import ./helpers/player {
  address_of, choose, heading, open_device, open_game, press_arrows, steps_taken, swipe_east, walk,
}
import ./helpers/screen { expect_buttons_clear, floor_box, is_in_window }
import ./rules/temple { chambers }
import ./scene/lens { Place, Tilt }

with test_tabs

data Device { width: Int, height: Int, is_touch: Bool = true }

// The last four are either side of where the page goes from one column to two.
const devices = [
  Device { width: 360, height: 640 },
  Device { width: 375, height: 667 },
  Device { width: 360, height: 740 },
  Device { width: 360, height: 640, is_touch: false },
  Device { width: 640, height: 640 },
  Device { width: 641, height: 640 },
  Device { width: 960, height: 960 },
  Device { width: 961, height: 960, is_touch: false },
]

fn Device.open(self) -> BrowserTab { open_device(@width, @height, is_touch: @is_touch) }

// The floor, its buttons and any other `targets` are in the window, with nothing scrolled.
fn Device.expect_in_sight(self, tab: BrowserTab, targets: [Text] = []) {
  expect tab.bounding_box(css(".masthead")).y == 0.0 and not tab.overflows_horizontally(css("html"))
  for target in targets {
    boxes = tab.bounding_boxes(target)
    expect not boxes.is_empty() and boxes.all(box => is_in_window(box, @width, @height))
  }

  for box in tab.bounding_boxes(css(".stage")) {
    expect is_in_window(box, @width, @height) and box.height >= 260.0
  }

  for box in tab.bounding_boxes(css(".tools button")) { expect is_in_window(box, @width, @height) }
  for box in tab.bounding_boxes(css(".tools :is(.back, .buttons button)")) {
    expect box.height >= 44.0 or not @is_touch
  }
}

// Nor does a message or a hint move the floor, or a hint cover it.
fn Device.expect_playable(self, tab: BrowserTab) {
  @expect_in_sight(tab)
  canvas = tab.bounding_box(css("#floor"))
  tab.visit("/#nothing")
  tab.press("h")
  @expect_in_sight(tab)
  expect tab.bounding_box(css("#floor")) == canvas
  expect not tab.bounding_box(css(".notice p")).overlaps(canvas)
  for chamber in [chambers[0], chambers[15]] {
    floor = floor_box(tab, chamber.start.floor, [Tilt {}])
    expect is_in_window(floor, @width, @height)
  }

  tab.click("Dismiss")
}

test "each of the sixteen is in sight on a phone" {
  set_time_limit(120s)
  device = devices[each(0..3)]
  tab = device.open()
  device.expect_in_sight(tab, targets: ["Undo", "Restart", "Hint"])
  for index, chamber in chambers {
    choose(tab, "{index + 1}. {chamber.key}")
    device.expect_in_sight(tab)
  }
}

test "every kind of chamber is in sight on every device, with or without a message" {
  set_time_limit(120s)
  device = devices[each(0..devices.size)]
  tab = device.open()
  tab.store(:local, "records", `{"best":{"Two Slopes":1},"last_entered":""}`)
  tab.reload()
  device.expect_in_sight(tab)
  tab.click("Dismiss")
  device.expect_playable(tab)
  choose(tab, "Today's floor")
  device.expect_playable(tab)

  // The last of these is the widest character that there is.
  for index, name in ["W".repeat(12), "W".repeat(40), "🌙".repeat(40), "﷽".repeat(40)] {
    tab.visit(address_of(name, moon_floor_at(index + 2)))
    device.expect_playable(tab)
  }
}

test "the workshop, a trial and the chamber that they lead back to are in sight on every device" {
  set_time_limit(120s)
  device = devices[each(0..devices.size)]
  tab = device.open()
  choose(tab, "16. The Sanctum")
  open_workshop(tab)
  tab.click("Copy chamber")
  expect verdict(tab) == "Ready. Par is 36."
  device.expect_in_sight(tab)
  tab.click("Try it")
  press_arrows(tab, "e")
  device.expect_playable(tab)
  tab.press("b")
  tab.visit("/#nothing")
  device.expect_in_sight(tab)

  // A phone has to be scrolled down to this.
  tab.click("Back to The Sanctum")
  device.expect_in_sight(tab)
}

test "the page fits a phone, with the buttons under the floor" {
  tab = open_game()
  tab.resize(360, 740)
  choose(tab, "16. The Sanctum")
  expect not tab.overflows_horizontally(css("html"))
  (floor, undo) = (tab.bounding_box(css("#floor")), tab.bounding_box("Undo"))
  expect floor.width == 360.0 and floor.y + floor.height <= undo.y and undo.y + undo.height <= 740.0
}

// A test that calls this runs on a touch screen, and again with a mouse's smaller buttons.
fn small_phone() -> Device {
  Device { width: 360, height: 640, is_touch: each(true, false) }
}

test "on a small phone, Undo, Restart and Hint can be seen and tapped while records are told of" {
  set_time_limit(120s)
  device = small_phone()
  tab = device.open()
  last_entered = each("The First Step", "The Swing", "The Sanctum")
  tab.store(:local, "records", `{"best":{"Two Slopes":1},"last_entered":"` + last_entered + `"}`)
  tab.reload()
  press_arrows(tab, "ew")
  device.expect_in_sight(tab, targets: [
    css(".message"), css(".brief h2"), "Undo", "Restart", "Hint",
  ])
  tab.tap("Undo")
  expect steps_taken(tab) == "1"
  tab.tap("Restart")
  tab.tap("Hint")
  expect steps_taken(tab) == "0" and tab.has_text(css(".notice p"), "Go ")
  expect tab.is_visible("Some saved records couldn't be used.")
  tab.tap("Dismiss")
  expect tab.count(css(".message")) == 0
}

test "the longest name leaves a small phone's buttons in sight, and fits the list" {
  set_time_limit(120s)
  device = small_phone()
  tab = device.open()
  name = each("W".repeat(12), "W".repeat(40), "🌙".repeat(40))
  tab.visit(address_of(name, moon_floor()))
  device.expect_in_sight(tab, targets: ["Hint"])
  tab.tap("Chambers")
  tab.tap("Copy link to {name}")
  expect is_in_window(tab.bounding_box(css(".address")), 360, 640)
  expect not tab.overflows_horizontally(css(".my-chambers, .my-chambers li"))
}

fn expect_floor_and_verdict(tab: BrowserTab) {
  (canvas, words) = (tab.bounding_box(css("#draft")), tab.bounding_box(css(".verdict p")))
  expect is_in_window(canvas, 360, 640) and is_in_window(words, 360, 640)
  expect not words.overlaps(canvas) and words.height <= tab.bounding_box(css(".verdict")).height
  for corner in Place {}.square(4.5) {
    pixel = spot(tab, corner, radius: 4)
    expect 0.0 <= pixel.x <= canvas.width and 0.0 <= pixel.y <= canvas.height
  }
}

test "on a small phone, a post is moved by touch with the whole floor and the verdict in sight" {
  set_time_limit(120s)
  device = small_phone()
  tab = device.open()
  choose(tab, "16. The Sanctum")
  tab.tap("Chambers")

  // Stet would take an instant second tap for half of a double one, and ignore it.
  wait(1s)
  tab.tap(css(".door b", text: "Workshop"))
  tab.tap("Copy chamber")
  sanctum = drawn(tab)
  expect verdict(tab) == "Ready. Par is 36." and not tab.overflows_horizontally(css("html"))
  expect_floor_and_verdict(tab)
  for box in tab.bounding_boxes(css(".tools button")) { expect is_in_window(box, 360, 640) }

  // The finger lands on the post's top.
  tap_tile(tab, 4.0, 4.0, radius: 4, up: 0.58)
  tap_tile(tab, 4.0, -4.0, radius: 4)
  expect drawn(tab) == sanctum
    .replace(" 4 east 4 north,", "")
    .replace("2 east 4 south.", "2 east 4 south, 4 east 4 south.")
  expect_floor_and_verdict(tab)
  tab.tap("Undo")
  expect drawn(tab) == sanctum and verdict(tab) == "Ready. Par is 36."
  expect_floor_and_verdict(tab)

  // This is about the longest verdict.
  tab.tap("Remove")
  for (east, north) in [(-3.0, -4.0), (1.0, 2.0), (4.0, 0.0), (-3.0, 3.0), (-4.0, -1.0)] {
    tap_tile(tab, east, north, radius: 4)
  }

  expect verdict(tab)
    == "Unfinished. There's no carving for the sun, the eye or the peak. "
      + "There's no stone for the leaf's carving or the moon's carving."
  expect_floor_and_verdict(tab)
}

test "on a small phone, a draft is tried, swiped and left by touch, with no scrolling" {
  set_time_limit(120s)
  device = small_phone()
  tab = device.open()
  choose(tab, "16. The Sanctum")
  open_workshop(tab)
  tab.tap("Copy chamber")
  sanctum = drawn(tab)
  expect verdict(tab) == "Ready. Par is 36."
  expect_floor_and_verdict(tab)
  device.expect_in_sight(tab, targets: ["Try it", "Save and play"])
  tab.tap("Try it")
  swipe_east(tab)
  expect heading(tab) == trial_heading and steps_taken(tab) == "1"
  device.expect_in_sight(tab, targets: [
    css("#floor"),
    "Back to the workshop",
    css(".tools button"),
  ])
  tab.tap("Back to the workshop")
  expect drawn(tab) == sanctum and verdict(tab) == "Ready. Par is 36."
  expect_floor_and_verdict(tab)
  device.expect_in_sight(tab, targets: ["Try it", "Save and play"])
}

test "on a small phone, both ways back are in sight after a scroll, and no message covers them" {
  set_time_limit(120s)
  device = small_phone()
  tab = device.open()
  open_workshop(tab)
  tab.tap("Copy chamber")
  tab.focus("Back to The First Step")
  expect verdict(tab) == "Ready. Par is 4." and tab.bounding_box(css(".masthead")).y < 0.0
  tab.press("t")
  tab.visit("/#nothing")
  walk(tab, "eeww")
  expect tab.count(css(".message")) == 1 and tab.count("Back to the workshop") == 2
  device.expect_in_sight(tab, targets: [css(".brief h2"), css(".victory button, .tools button")])
  expect_buttons_clear(tab, "body")
  expect not tab.bounding_box(css(".message")).overlaps(tab.bounding_box(css(".brief h2")))
}
