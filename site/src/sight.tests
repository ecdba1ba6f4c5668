// Whatever is being played, its buttons and its whole floor are in the window together.
import test_tabs { BrowserTab, css }
import ./helpers/builder { open_workshop, verdict }
import ./helpers/floors { moon_floor_at }
import ./helpers/player { address_of, choose, open_device, press_arrows }
import ./layout { floor_box, is_in_window }
import ./rules/temple { chambers }
import ./scene/lens { Tilt }

with test_tabs

data Device { width: Int, height: Int, is_touch: Bool = true }

// The last four are either side of where the page goes from one column to two.
const devices = [
  Device { width: 360, height: 640 },
  Device { width: 375, height: 667 },
  Device { width: 360, height: 740 },
  Device { width: 360, height: 640, is_touch: false },
  Device { width: 640, height: 640 },
  Device { width: 641, height: 640 },
  Device { width: 960, height: 960 },
  Device { width: 961, height: 960, is_touch: false },
]

fn Device.open(self) -> BrowserTab { open_device(@width, @height, is_touch: @is_touch) }

fn Device.expect_in_sight(self, tab: BrowserTab) {
  for box in tab.bounding_boxes(css(".stage")) {
    expect is_in_window(box, @width, @height) and box.height >= 260.0
  }

  for box in tab.bounding_boxes(css(".tools button")) { expect is_in_window(box, @width, @height) }
  for box in tab.bounding_boxes(css(".tools :is(.back, .buttons button)")) {
    expect box.height >= 44.0 or not @is_touch
  }
}

// Nor does a message or a hint move the floor, or a hint cover it.
fn Device.expect_playable(self, tab: BrowserTab) {
  @expect_in_sight(tab)
  canvas = tab.bounding_box(css("#floor"))
  tab.visit("/#nothing")
  tab.press("h")
  @expect_in_sight(tab)
  expect tab.bounding_box(css("#floor")) == canvas
  expect not tab.bounding_box(css(".notice p")).overlaps(canvas)
  for chamber in [chambers[0], chambers[15]] {
    floor = floor_box(tab, chamber.start.floor, [Tilt {}])
    expect is_in_window(floor, @width, @height)
  }

  tab.click("Dismiss")
}

test "each of the sixteen is in sight on a phone" {
  set_time_limit(120s)
  device = devices[each(0..3)]
  tab = device.open()
  for index, chamber in chambers {
    choose(tab, "{index + 1}. {chamber.key}")
    device.expect_in_sight(tab)
  }
}

test "every kind of chamber is in sight on every device, with or without a message" {
  set_time_limit(120s)
  device = devices[each(0..devices.size)]
  tab = device.open()
  tab.store(:local, "records", `{"best":{"Two Slopes":1},"last_entered":""}`)
  tab.reload()
  device.expect_in_sight(tab)
  tab.click("Dismiss")
  device.expect_playable(tab)
  choose(tab, "Today's floor")
  device.expect_playable(tab)

  // The last of these is the widest character that there is.
  for index, name in ["W".repeat(12), "W".repeat(40), "🌙".repeat(40), "﷽".repeat(40)] {
    tab.visit(address_of(name, moon_floor_at(index + 2)))
    device.expect_playable(tab)
  }
}

test "the workshop, a trial and the chamber that they lead back to are in sight on every device" {
  set_time_limit(120s)
  device = devices[each(0..devices.size)]
  tab = device.open()
  choose(tab, "16. The Sanctum")
  open_workshop(tab)
  tab.click("Copy chamber")
  expect verdict(tab) == "Ready. Par is 36."
  device.expect_in_sight(tab)
  tab.click("Try it")
  press_arrows(tab, "e")
  device.expect_playable(tab)
  tab.press("b")
  tab.visit("/#nothing")
  device.expect_in_sight(tab)

  // A phone has to be scrolled down to this.
  tab.click("Back to The Sanctum")
  device.expect_in_sight(tab)
}
