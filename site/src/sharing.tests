import test_tabs { BrowserTab, css, role }
import ./helpers/floors { layout_of, moon_floor, moon_floor_at, posted_floor, saved_line, tile }
import ./helpers/player {
  address_of, choose, copy_link, delete, heading, my_chambers, odd_name, open_game, press_arrows,
  scene, score, steps_taken, walk,
}
import ./rules/layout { Layout }
import ./rules/temple { chambers }
import ./words

with test_tabs

fn saved_count(tab: BrowserTab) -> Int { (tab.stored(:local, "chambers") else "").lines().size }

test "a link saves its chamber and enters it, and a second visit goes on with the run" {
  set_time_limit(120s)
  tab = open_game(address: address_of(odd_name, posted_floor()))
  expect heading(tab) == odd_name and score(tab) == ["0", "6"]
  expect tab.address() == "/" and tab.count(css(".brief b")) == 0
  press_arrows(tab, "se")
  tab.reload()
  expect heading(tab) == odd_name and steps_taken(tab) == "2"
  choose(tab, "2. Two Slopes")
  tab.reload()
  expect heading(tab) == "Two Slopes"

  tab.visit(address_of(each(odd_name, "Another name"), posted_floor()))
  expect heading(tab) == odd_name and steps_taken(tab) == "2" and saved_count(tab) == 1
  walk(tab, "ewwn")
  expect tab.is_visible(role(:img, "3 of 3 stars"))
}

test "a link that's cut off, or isn't ready, is refused, and the page opens as usual" {
  set_time_limit(120s)
  var intricate = layout_of(chambers[15].start)
  for post in [tile(2, 3), tile(0, 2)] { intricate.remove(post) }
  whole = address_of("Moon", moon_floor())

  tab = open_game()
  choose(tab, "16. The Sanctum")
  press_arrows(tab, "en")
  for address in [
    whole.first_bytes(whole.size - 40),
    address_of("Moon", moon_floor_at(8)),
    address_of("Big", intricate),
    address_of("Bare", Layout()),
    "/#%E0%A4%A",
  ] {
    // It's opened in a new tab, and pasted over the address of one that's open.
    fresh = open_game(address: address)
    tab.visit(address)
    for it in [fresh, tab] {
      expect it.texts(css(".message")) == ["That link couldn't be used."]
      expect heading(it) == "The Sanctum" and steps_taken(it) == "2" and saved_count(it) == 0
    }

    fresh.close()
    tab.click("Dismiss")
  }
}

test "a good link takes away the message about a bad one" {
  tab = open_game(address: "/#nothing")
  expect tab.texts(css(".message")) == ["That link couldn't be used."]
  tab.visit(address_of("Moon", moon_floor()))
  expect tab.count(css(".message")) == 0
  expect heading(tab) == "Moon" and score(tab) == ["0", "4"]
}

test "a built chamber has hints, warnings and a best, and shares none with the temple's twin" {
  set_time_limit(120s)
  tab = open_game(address: address_of("The First Step", moon_floor()))
  tab.press("h")
  expect tab.texts(css(".notice p")) == ["Go 2 east. The door is 4 steps away."]
  walk(tab, "n")
  tab.click("Rewind to where it can")
  walk(tab, "eweeww")
  expect score(tab) == ["6", "4", "6"] and not tab.is_visible("Next chamber")
  tab.click("Play again")
  press_arrows(tab, "e")
  choose(tab, "1. The First Step")
  expect score(tab) == ["0", "4"]
  expect scene(tab).starts_with("You are at the pivot.")
}

test "the list has each built chamber, with its own stars and run, and a link that a friend can use" {
  set_time_limit(120s)
  tab = open_game(address: address_of("The First Step", moon_floor()))
  press_arrows(tab, "eweeww")
  tab.visit(address_of(odd_name, posted_floor()))
  press_arrows(tab, "s")
  expect my_chambers(tab) == ["The First Step Best 6, par 4", "{odd_name} Par 6 1 step under way"]
  tab.press("c")
  expect tab.is_visible("0 of 48 stars") and tab.count(role(:img, "2 of 3 stars")) == 1
  expect tab.texts(css("[aria-current=true] b")) == [odd_name]
  tab.click(css(".my-chambers b", text: "The First Step"))
  expect score(tab) == ["0", "4", "6"]

  friend = open_game(address: copy_link(tab, odd_name), browser: "friend")
  expect my_chambers(friend) == ["{odd_name} Par 6"] and heading(friend) == odd_name
  expect friend.attribute(css("#floor"), "aria-label") == words.describe(posted_floor().room())
}

test "if saving fails, the chamber can still be played and its link copied" {
  tab = open_game()
  tab.set_storage_full(true)
  tab.visit(address_of("Moon", moon_floor()))
  walk(tab, "eeww")
  expect heading(tab) == "Moon" and score(tab) == ["4", "4", "4"]
  expect tab.has_text(role(:alert), "couldn't be saved") and saved_count(tab) == 0
  expect copy_link(tab, "Moon") == address_of("Moon", moon_floor())
}

test "a damaged chamber is dropped by itself, and one with a false par is never played" {
  tab = open_game()
  lines = [
    saved_line("Cut", layout_of(chambers[1].start), 8).first_bytes(60),
    saved_line("Good", posted_floor(), 6),
    saved_line("Forged", each(moon_floor(), moon_floor_at(8)), 5),
    saved_line("Changed", layout_of(chambers[2].start), 8).replace("8 ", "9 "),
  ]

  tab.store(:local, "chambers", lines.join("\n"))
  choose(tab, "Forged")
  expect tab.texts(css("dialog .message")) == ["A damaged chamber was dropped."]
  tab.press("escape")
  expect heading(tab) == "The First Step" and my_chambers(tab) == ["Good Par 6"]
}

test "deleting asks first, takes that best and run alone, and leaves for the last of the sixteen" {
  set_time_limit(120s)
  tab = open_game()
  press_arrows(tab, "eeww")
  choose(tab, "2. Two Slopes")
  press_arrows(tab, "s")
  for (name, layout, way) in [("Post", posted_floor(), "seewwn"), ("Moon", moon_floor(), "eeww")] {
    tab.visit(address_of(name, layout))
    press_arrows(tab, way)
    tab.press("r")
    press_arrows(tab, "s")
  }

  post: Text = "Post Best 6, par 6 1 step under way"
  delete(tab, "Moon", answer: "Cancel")
  expect my_chambers(tab) == [post, "Moon Best 4, par 4 1 step under way"]
  delete(tab, "Moon")
  expect heading(tab) == "Two Slopes" and steps_taken(tab) == "1"
  tab.reload()
  expect heading(tab) == "Two Slopes" and my_chambers(tab) == [post]

  tab.visit(address_of("Moon", moon_floor()))
  expect my_chambers(tab) == [post, "Moon Par 4"]
  choose(tab, "1. The First Step")
  expect score(tab) == ["0", "4", "4"]
}

test "a tab whose chamber is deleted elsewhere leaves it, and saves nothing more for it" {
  set_time_limit(120s)
  tab = open_game(address: address_of("Moon", moon_floor()))
  press_arrows(tab, "eew")
  if each(true, false) {
    delete(open_game(), "Moon")
  } else {
    // This tab was frozen, and so its last step comes before it hears.
    for key in ["chambers", "runs"] { tab.store(:local, key, "", is_heard: false) }
    press_arrows(tab, each("w", "s"))
  }

  expect heading(tab) == "The First Step" and steps_taken(tab) == "0"
  tab.visit(address_of("Moon", moon_floor()))
  expect my_chambers(tab) == ["Moon Par 4"]
}
