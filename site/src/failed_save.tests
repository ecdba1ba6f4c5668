// What's saved, and what the player is told, when the browser's storage is full for a while.
import random
import test_tabs { BrowserTab, role }
import ./helpers/builder {
  build_moon_floor, drawn, moon_drawn, open_empty_draft, open_workshop, save_as, verdict,
}
import ./helpers/floors { moon_floor, moon_floor_at, posted_floor, tile }
import ./helpers/player {
  address_of, choose, copy_link, delete, heading, my_chambers, open_device, open_game, press_arrows,
  press_keys, score, steps_taken, walk,
}
import ./helpers/saved { saved_count, stored }
import ./helpers/screen { is_in_window }
import ./rules/built
import ./rules/layout { Layout }

with test_tabs

// Whether the page says that something couldn't be saved. If so, that's dismissed.
fn was_told(tab: BrowserTab) -> Bool {
  if tab.count(role(:alert)) == 0 { return false }
  expect tab.texts(role(:alert)) == ["Your changes couldn't be saved on this device. Dismiss"]
  tab.click("Dismiss")
  expect tab.count(role(:alert)) == 0
  true
}

test "if saving fails the page says so, and the runs last until they can be saved" {
  tab = open_game()
  tab.set_storage_full(true)
  press_arrows(tab, "ee")
  failure: List<Text> = ["Your changes couldn't be saved on this device. Dismiss"]
  expect steps_taken(tab) == "2" and tab.texts(role(:alert)) == failure
  choose(tab, "2. Two Slopes")
  press_arrows(tab, "s")
  expect tab.texts(role(:alert)) == failure
  choose(tab, "1. The First Step")
  expect steps_taken(tab) == "2"

  tab.set_storage_full(false)
  press_arrows(tab, "w")
  tab.reload()
  expect steps_taken(tab) == "3"
  choose(tab, "2. Two Slopes")
  expect steps_taken(tab) == "1"
}

test "if saving fails, the chamber can still be played and its link copied" {
  tab = open_game()
  tab.set_storage_full(true)
  tab.visit(address_of("Moon", moon_floor()))
  walk(tab, "eeww")
  expect heading(tab) == "Moon" and score(tab) == ["4", "4", "4"]
  expect tab.has_text(role(:alert), "couldn't be saved") and saved_count(tab) == 0
  expect copy_link(tab, "Moon") == address_of("Moon", moon_floor())
}

test "each chamber and best that can't be saved is told of, though the last was dismissed" {
  set_time_limit(120s)
  tab = open_game()
  tab.set_storage_full(true)
  tab.visit(address_of("Moon", moon_floor()))
  expect was_told(tab)
  tab.visit(address_of("Post", posted_floor()))
  expect was_told(tab)
  press_arrows(tab, "seeww")
  expect not was_told(tab)
  press_arrows(tab, "n")
  expect was_told(tab)
}

test "the sound goes off though that can't be saved, and the message goes once it can" {
  tab = open_game()
  tab.set_storage_full(true)
  tab.press("m")
  expect tab.is_visible("Turn sound on") and tab.has_text(role(:alert), "couldn't be saved")
  tab.set_storage_full(false)
  tab.press("m")
  expect tab.count(role(:alert)) == 0
  tab.press("m")
  tab.reload()
  expect tab.is_visible("Turn sound on")
}

test "an edit doesn't bring the message back, and the first one with room saves the draft" {
  set_time_limit(120s)
  tab = open_empty_draft()
  tab.set_storage_full(true)
  build_moon_floor(tab)
  expect was_told(tab)
  press_keys(tab, "down o")
  expect verdict(tab) == "Ready. Par is 6." and not was_told(tab)
  tab.set_storage_full(false)
  tab.press("x")
  tab.reload()
  expect drawn(tab) == moon_drawn and verdict(tab) == "Ready. Par is 4."
}

test "a draft that can't be saved is told of in sight, on a phone that's upright or sideways" {
  set_time_limit(120s)
  (width, height) = each((360, 640), (640, 280))
  tab = open_device(width, height)
  tab.set_storage_full(true)
  open_workshop(tab)
  tab.click("Copy chamber")
  expect was_told(tab)
  save_as(tab, "Mine")
  expect is_in_window(tab.bounding_box(role(:alert)), width, height) and was_told(tab)
}

test "once there's room, a tab saves again, and keeps what another tab saved meanwhile" {
  set_time_limit(120s)
  tab = open_game()
  tab.set_storage_full(true)
  tab.visit(address_of("Moon", moon_floor()))
  expect was_told(tab)
  tab.set_storage_full(false)
  _ = open_game(address: address_of("Post", posted_floor()))
  tab.visit(address_of("Low", moon_floor_at(2)))
  press_arrows(tab, "ew")
  expect not was_told(tab)
  tab.reload()
  expect my_chambers(tab) == ["Post Par 6", "Moon Par 4", "Low Best 2, par 2"]
}

test "a deletion that failed is saved by the next step, unless another tab has saved since" {
  set_time_limit(120s)
  has_other_saved = each(false, true)
  tab = open_game(address: address_of("Moon", moon_floor()))
  press_arrows(tab, "eeww")
  tab.set_storage_full(true)
  delete(tab, "Moon")
  expect tab.has_text(role(:alert), "couldn't be saved")
  expect heading(tab) == "The First Step" and my_chambers(tab).is_empty()

  tab.set_storage_full(false)
  if has_other_saved { _ = open_game(address: address_of("Post", posted_floor())) }
  press_arrows(tab, "e")
  tab.reload()
  if has_other_saved {
    expect my_chambers(tab) == ["Moon Best 4, par 4", "Post Par 6"]
  } else {
    expect my_chambers(tab).is_empty()
    tab.visit(address_of("Moon", moon_floor()))
    expect my_chambers(tab) == ["Moon Par 4"]
  }
}

type Column = Int where 0 <= it < 5

// The moon floor with a post along its south rim, which leaves its par at 4.
fn numbered_floor(number: Column) -> Layout {
  var layout = moon_floor()
  layout.place(tile(number - 2, -2), :post)
  layout
}

test "as storage fills and empties, two tabs save each chamber and best or say so, and lose none" {
  set_time_limit(240s)
  var rng = random.new(each(0..3))
  tabs = [open_game(), open_game()]
  keys = List.filled_by(5, number => built.key_of(numbered_floor(number), 4))

  // A run that ended while storage was full is rightly removed by a later save.
  var ended = Set<Text>()
  for _ in 0..12 {
    (tab, number, is_full) = (tabs[rng.below(2)], rng.below(5), rng.below(5) < 2)
    (before, key) = (stored(tab), keys[number])
    for it in tabs { it.set_storage_full(is_full) }
    tab.visit(address_of("Floor {rng.below(100)}", numbered_floor(number)))
    is_kept = stored(tab).library.label_at(key) is not none
    expect (was_told(tab) and is_full) or is_kept

    // The last of these stops short of the door.
    route = ["eeww", "eweeww", "eweweeww", "e"][rng.below(4)]
    tab.press("r")
    press_arrows(tab, route[..route.size - 1])
    _ = was_told(tab)
    press_arrows(tab, route[route.size - 1..])
    (after, is_told) = (stored(tab), was_told(tab))
    if route == "e" {
      expect is_full or after.shelf.has(key)
    } else {
      expect (is_told and is_full) or (is_kept and after.has_best(key, route.size))
    }

    for layout, label in before.library.labels { expect after.library.labels.get(layout) == label }
    for other, best in before.records.best { expect after.has_best(other, best) }
    if is_full and route != "e" { ended.add(key) }
    for other in keys.filter(it => it != key and not ended.has(it)) {
      expect after.shelf.has(other) or not before.shelf.has(other)
    }
  }
}
