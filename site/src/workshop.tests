import test_tabs { BrowserTab, css, wait }
import ./helpers/builder {
  build_moon_floor, drawn, empty_drawn, moon_drawn, open_empty_draft, open_moon_draft,
  open_workshop, save_as, spot, sums, verdict,
}
import ./helpers/player {
  choose, copy_link, heading, my_chambers, odd_name, open_game, press_arrows, press_keys, score,
  steps_taken, tab_to,
}
import ./rules/stone { Symbol }
import ./scene/color { color_of }
import ./scene/lens { Place }
import ./scene/sketch

with test_tabs

test "a draft starts empty or as a copy of the chamber's start, and survives a reload or a game" {
  set_time_limit(120s)
  tab = open_game()
  press_arrows(tab, "ee")
  open_workshop(tab)
  expect drawn(tab) == empty_drawn and sums(tab) == ["0", "0"] and tab.is_disabled("Undo")
  tab.click("Copy chamber")
  expect drawn(tab) == moon_drawn and sums(tab) == ["−2", "1"]
  tab.reload()
  expect drawn(tab) == moon_drawn

  // The game's keys do nothing here.
  tab.press("r")
  tab.click("Empty")
  expect drawn(tab) == empty_drawn
  tab.click("Back to The First Step")
  expect steps_taken(tab) == "2"
  open_workshop(tab)
  tab.click("Undo")
  choose(tab, "2. Two Slopes")
  tab.reload()
  expect heading(tab) == "Two Slopes"
  open_workshop(tab)
  expect drawn(tab) == moon_drawn
}

test "two tabs share the draft, and neither can undo what the other did" {
  (first, second) = (open_game(), open_game())
  for tab in [first, second] { open_workshop(tab) }
  first.click("Copy chamber")
  expect drawn(second) == moon_drawn and first.is_enabled("Undo")
  second.click("Empty")
  expect drawn(first) == empty_drawn and first.is_disabled("Undo")
}

test "a saved draft that's damaged gives an empty floor" {
  tab = open_game()
  tab.store(:local, "draft", `{"name":"Bad","layout":"2.5.MMY"}`)
  open_workshop(tab)
  expect drawn(tab) == empty_drawn
}

test "the moon floor can be built by keys alone, with a verdict after each edit" {
  set_time_limit(120s)
  tab = open_game()
  press_keys(tab, "c shift+tab enter")
  expect verdict(tab) == "Unfinished. There's no stone yet."
  press_keys(tab, "left left up m")
  expect verdict(tab) == "Unfinished. There's no carving for the moon."
  press_keys(tab, "right right right shift+m")
  expect verdict(tab) == "Ready. Par is 4."
  press_keys(tab, "down y")
  expect verdict(tab) == "Ready. Par is 3."
  press_keys(tab, "left up y")
  expect verdict(tab).starts_with("Already tipping. The sums start at −2 and 6,")
  expect sums(tab) == ["−2", "6"] and drawn(tab).contains("The moon is at 2 west 1 north.")

  press_keys(tab, "z z")
  tab_to(tab, "Threshold")
  press_keys(tab, "up up up")
  expect verdict(tab) == "Ready. Par is 2."
  tab.reload()
  expect drawn(tab) == moon_drawn and tab.value("Threshold") == "2"
  expect verdict(tab) == "Ready. Par is 2."
}

test "widening moves nothing, and Undo takes back a threshold and then a width" {
  set_time_limit(120s)
  tab = open_empty_draft()
  build_moon_floor(tab)
  tab.click("9 wide")
  widened = moon_drawn.replace("5 by 5", "9 by 9")
  expect drawn(tab) == widened and verdict(tab) == "Ready. Par is 4."
  tab.type("Threshold", "8")
  expect verdict(tab) == "Ready. Par is 6."
  tab.click("Undo")
  expect drawn(tab) == widened and verdict(tab) == "Ready. Par is 4."
  tab.click("Undo")
  expect drawn(tab) == moon_drawn and verdict(tab) == "Ready. Par is 4."
}

// The tiles of a floor 5 wide that have this stone's dot, as east and north.
fn dotted(tab: BrowserTab, symbol: Symbol) -> List<(Int, Int)> {
  wait(1s)
  var tiles = List<(Int, Int)>()
  for east in -2..=2 {
    for north in -2..=2 {
      pixel = spot(tab, Place { east: F64(east), north: F64(north) } + sketch.dot_offset(symbol))
      (seen, own) = (tab.color_at(css("#draft"), pixel.x, pixel.y), color_of(symbol))
      if (F64(seen.r), F64(seen.g), F64(seen.b)) == (own.red, own.green, own.blue) {
        tiles.push((east, north))
      }
    }
  }

  tiles
}

test "an impossible draft says why, and shows where a stone that can't lock can go" {
  set_time_limit(120s)
  tab = open_moon_draft()
  tab.type("Threshold", "8")
  expect verdict(tab) == "Impossible. The moon can never lock. Dots show where it can go."
  expect tab.is_disabled("Save and play")
  expect dotted(tab, :moon) == [(-2, -2), (-2, -1), (-2, 0), (-2, 1), (-2, 2)]
  expect tab.has_text(css(".verdict"), "The moon can only be at 2 west 2 north, 2 west 1 north,")

  tab.type("Threshold", "5")
  tab.focus(css("#draft"))
  press_keys(tab, "left down shift+l")
  expect verdict(tab) == "Unfinished. There's no stone for the leaf's carving."
  press_keys(tab, "left down l")
  expect verdict(tab) == "Impossible. Each stone can lock, but they can't all."
  expect dotted(tab, :moon).all(it => it == (-2, 1)) and tab.is_disabled("Save and play")
  tab.type("Threshold", "20")
  expect verdict(tab).starts_with("Impossible. The leaf and the moon can never lock.")
  expect dotted(tab, :leaf) == [(-2, -2)] and dotted(tab, :moon) == [(-2, 1)]

  tab.click("Empty")
  press_keys(tab, "right up o up up p right right shift+p")
  expect verdict(tab)
    == "Impossible. Every stone can be locked, but the floor then can't be levelled."
}

test "a copy of The Sanctum can't be narrowed, and never shows an earlier draft's verdict" {
  set_time_limit(120s)
  tab = open_game()
  choose(tab, "16. The Sanctum")
  open_workshop(tab)
  tab.click("Copy chamber")
  expect verdict(tab) == "Ready. Par is 36."
  tab.click("7 wide")
  expect tab.is_visible("It can't be narrowed while anything lies outside.")
  expect drawn(tab).starts_with("A floor of 9 by 9")

  press_keys(tab, "right right up up up x")
  expect verdict(tab) == "Ready. Par is 36." and tab.count(css(".problem")) == 0
  press_keys(tab, "left left down x")
  expect tab.texts(css(".verdict p")) == ["Working it out…"]
  expect verdict(tab) == "Too intricate. Play can reach more than 50,000 positions."
  tab.press("z")
  expect not tab.has_text(css(".verdict"), "Too intricate") and verdict(tab) == "Ready. Par is 36."

  // This time it's undone before its verdict has come.
  always(
    () => not tab.has_text(css(".verdict"), "Too intricate"),
    () => {
      press_keys(tab, "x z")
      wait(1s)
    },
  )
  expect verdict(tab) == "Ready. Par is 36."
}

test "saving the same floor renames it, and saving a changed one adds a chamber" {
  set_time_limit(120s)
  tab = open_moon_draft()
  save_as(tab, "The First Step")
  press_arrows(tab, "eweeww")
  tab.press("c")
  expect tab.texts(css(".doors small"))[0] == "Par 4" and tab.is_visible("0 of 48 stars")
  expect tab.attribute(css(".my-chambers .stars"), "aria-label") == "2 of 3 stars"
  tab.press("escape")
  expect my_chambers(tab) == ["The First Step Best 6, par 4"]

  // This time it's built by hand, and the carving goes down first.
  open_workshop(tab)
  tab.click("Empty")
  press_keys(tab, "right up shift+m left left left m")
  save_as(tab, "Mine")
  expect heading(tab) == "Mine" and my_chambers(tab) == ["Mine Best 6, par 4"]

  open_workshop(tab)
  press_keys(tab, "right right right down o")
  save_as(tab, "Mine")
  expect my_chambers(tab) == ["Mine Best 6, par 4", "Mine Par 6"]
  tab.press("c")
  tab.click(css(".my-chambers li:last-child [aria-label^=Delete]"))
  tab.click(css(".confirm-buttons button", text: "Delete"))
  tab.click("Close")
  expect heading(tab) == "The First Step" and my_chambers(tab) == ["Mine Best 6, par 4"]
}

test "a name has 1 to 40 characters, and typing one is a single edit" {
  set_time_limit(120s)
  tab = open_moon_draft()
  for name in ["", "  ", "x".repeat(41)] {
    tab.type("Name", name)
    expect verdict(tab) == "Ready. Par is 4." and tab.is_disabled("Save and play")
    expect tab.is_visible("A name needs 1 to 40 characters.") and drawn(tab) == moon_drawn
  }

  tab.click("Undo")
  expect tab.value("Name") == "The First Step" and drawn(tab) == moon_drawn
  save_as(tab, "🌙".repeat(40))
  expect heading(tab) == "🌙".repeat(40)
}

test "a friend gets the chamber that was built, even if it couldn't be saved" {
  set_time_limit(120s)
  tab = open_game()
  tab.set_storage_full(each(false, true))
  open_workshop(tab)
  tab.click("Copy chamber")
  press_keys(tab, "right o")
  save_as(tab, odd_name)
  press_arrows(tab, "s")
  expect heading(tab) == odd_name and steps_taken(tab) == "1"

  friend = open_game(address: copy_link(tab, odd_name), browser: "friend")
  expect heading(friend) == odd_name and score(friend) == ["0", "6"]
  open_workshop(friend)
  friend.click("Copy chamber")
  expect drawn(friend) == "{moon_drawn} There are posts at 1 east."
    and friend.value("Name") == odd_name
}

test "a copy of the day's floor is a chamber of its own" {
  set_time_limit(120s)
  tab = open_game()
  choose(tab, "Today's floor")
  press_arrows(tab, "s")
  open_workshop(tab)
  tab.click("Copy chamber")
  save_as(tab, tab.value("Name"))
  expect heading(tab) == "The Floor of 2027-03-01" and score(tab) == ["0", "16"]
  choose(tab, "Today's floor")
  expect steps_taken(tab) == "1"
}

test "clicking, typing and reloading at random never breaks the workshop" {
  set_time_limit(120s)
  tab = open_moon_draft()
  tab.run_random_steps(60)
}
