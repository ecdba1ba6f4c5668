import test_tabs { BrowserTab, css, role }
import ./player { choose, open_game, press_arrows, scene, steps_taken, walk }
import ./rules/built
import ./rules/layout { Layout, layout_of, moon_floor, tile }
import ./rules/library { posted_floor, saved_line }
import ./rules/link { titled }
import ./rules/temple { chambers }

with test_tabs

pub fn address_of(title: Str, layout: Layout) -> Text { "/#{link.write(titled(title, layout))}" }

pub fn heading(tab: BrowserTab) -> Text { tab.texts(css(".brief h2"))[0] }

fn saved_count(tab: BrowserTab) -> Int { (tab.stored(:local, "chambers") else "").lines().size }

const odd_name = "<b>Zoë & 月</b> #1?"

test "a link saves its chamber and enters it, and a second visit goes on with the run" {
  set_time_limit(120s)
  tab = open_game(address: address_of(odd_name, posted_floor()))
  expect heading(tab) == odd_name and tab.texts(css(".score dd")) == ["0", "6"]
  expect tab.address() == "/" and tab.count(css(".brief b")) == 0
  press_arrows(tab, "se")
  tab.reload()
  expect heading(tab) == odd_name and steps_taken(tab) == "2"
  choose(tab, "2. Two Slopes")
  tab.reload()
  expect heading(tab) == "Two Slopes"

  tab.visit(address_of(each(odd_name, "Another name"), posted_floor()))
  expect heading(tab) == odd_name and steps_taken(tab) == "2" and saved_count(tab) == 1
  walk(tab, "ewwn")
  expect tab.is_visible(role(:img, "3 of 3 stars"))
}

test "a link that's cut off, or isn't ready, is refused, and the page opens as usual" {
  set_time_limit(120s)
  var impossible = moon_floor(), intricate = layout_of(chambers[15].start)
  impossible.threshold = 8
  for post in [tile(2, 3), tile(0, 2)] { intricate.remove(post) }
  whole = address_of("Moon", moon_floor())

  tab = open_game()
  choose(tab, "16. The Sanctum")
  press_arrows(tab, "en")
  for address in [
    whole.first_bytes(whole.size - 40),
    address_of("Moon", impossible),
    address_of("Big", intricate),
    address_of("Bare", Layout()),
    "/#%E0%A4%A",
  ] {
    // It's opened in a new tab, and pasted over the address of one that's open.
    fresh = open_game(address: address)
    tab.visit(address)
    for it in [fresh, tab] {
      expect it.texts(css(".message")) == ["That link couldn't be used."]
      expect heading(it) == "The Sanctum" and steps_taken(it) == "2" and saved_count(it) == 0
    }

    fresh.close()
    tab.click("Dismiss")
  }
}

test "a built chamber has hints, warnings and a best, and shares none with the temple's twin" {
  set_time_limit(120s)
  tab = open_game(address: address_of("The First Step", moon_floor()))
  tab.press("h")
  expect tab.texts(css(".notice p")) == ["Go 2 east. The door is 4 steps away."]
  walk(tab, "n")
  tab.click("Rewind to where it can")
  walk(tab, "eweeww")
  expect tab.texts(css(".score dd")) == ["6", "4", "6"] and not tab.is_visible("Next chamber")
  tab.click("Play again")
  press_arrows(tab, "e")
  choose(tab, "1. The First Step")
  expect tab.texts(css(".score dd")) == ["0", "4"]
  expect scene(tab).starts_with("You are at the pivot.")
}

test "a reload judges the chamber again, and drops it if its saved par is false" {
  tab = open_game(address: address_of("Moon", moon_floor()))
  good = saved_line("Post", posted_floor(), 6)
  tab.store(:local, "chambers", saved_line("Moon", moon_floor(), 3) + "\n" + good, is_heard: false)
  tab.store(:session, "place", "\"{built.name_of(moon_floor(), 3)}\"", is_heard: false)
  tab.reload()
  expect heading(tab) == "The First Step" and tab.stored(:local, "chambers") == good
  expect tab.texts(css(".message")) == ["A damaged chamber was dropped."]
}
