import test_tabs { css, role }
import ./helpers/floors { layout_of, moon_floor, moon_floor_at, posted_floor, tile }
import ./helpers/player {
  address_of, choose, heading, odd_name, open_game, press_arrows, scene, score, steps_taken, walk,
}
import ./helpers/saved { saved_count }
import ./rules/layout { Layout }
import ./rules/temple { chambers }

with test_tabs

test "a link saves its chamber and enters it, and a second visit goes on with the run" {
  set_time_limit(120s)
  tab = open_game(address: address_of(odd_name, posted_floor()))
  expect heading(tab) == odd_name and score(tab) == ["0", "6"]
  expect tab.address() == "/" and tab.count(css(".brief b")) == 0
  press_arrows(tab, "se")
  tab.reload()
  expect heading(tab) == odd_name and steps_taken(tab) == "2"
  choose(tab, "2. Two Slopes")
  tab.reload()
  expect heading(tab) == "Two Slopes"

  tab.visit(address_of(each(odd_name, "Another name"), posted_floor()))
  expect heading(tab) == odd_name and steps_taken(tab) == "2" and saved_count(tab) == 1
  walk(tab, "ewwn")
  expect tab.is_visible(role(:img, "3 of 3 stars"))
}

test "a link that's cut off, or isn't ready, is refused, and the page opens as usual" {
  set_time_limit(120s)
  var intricate = layout_of(chambers[15].start)
  for post in [tile(2, 3), tile(0, 2)] { intricate.remove(post) }
  whole = address_of("Moon", moon_floor())

  tab = open_game()
  choose(tab, "16. The Sanctum")
  press_arrows(tab, "en")
  for address in [
    whole.first_bytes(whole.size - 40),
    address_of("Moon", moon_floor_at(8)),
    address_of("Big", intricate),
    address_of("Bare", Layout()),
    "/#%E0%A4%A",
  ] {
    // It's opened in a new tab, and pasted over the address of one that's open.
    fresh = open_game(address: address)
    tab.visit(address)
    for it in [fresh, tab] {
      expect it.texts(css(".message")) == ["That link couldn't be used."]
      expect heading(it) == "The Sanctum" and steps_taken(it) == "2" and saved_count(it) == 0
    }

    fresh.close()
    tab.click("Dismiss")
  }
}

test "a good link takes away the message about a bad one" {
  tab = open_game(address: "/#nothing")
  expect tab.texts(css(".message")) == ["That link couldn't be used."]
  tab.visit(address_of("Moon", moon_floor()))
  expect tab.count(css(".message")) == 0
  expect heading(tab) == "Moon" and score(tab) == ["0", "4"]
}

test "a built chamber has hints, warnings and a best, and shares none with the temple's twin" {
  set_time_limit(120s)
  tab = open_game(address: address_of("The First Step", moon_floor()))
  tab.press("h")
  expect tab.texts(css(".notice p")) == ["Go 2 east. The door is 4 steps away."]
  walk(tab, "n")
  tab.click("Rewind to where it can")
  walk(tab, "eweeww")
  expect score(tab) == ["6", "4", "6"] and not tab.is_visible("Next chamber")
  tab.click("Play again")
  press_arrows(tab, "e")
  choose(tab, "1. The First Step")
  expect score(tab) == ["0", "4"]
  expect scene(tab).starts_with("You are at the pivot.")
}
