import test_tabs { css }
import ./builder { drawn, open_workshop, sums }
import ./player { choose, open_game, press_arrows, steps_taken }

with test_tabs

const empty_floor = "A floor of 5 by 5 tiles. You start at the pivot."

const moon_drawn =
  empty_floor + " The moon is at 2 west 1 north. The moon's carving is at 1 east 1 north."

test "a draft starts empty or as a copy of the chamber's start, and survives a reload or a game" {
  set_time_limit(120s)
  tab = open_game()
  press_arrows(tab, "ee")
  open_workshop(tab)
  expect drawn(tab) == empty_floor and sums(tab) == ["0", "0"] and tab.is_disabled("Undo")
  tab.click("Copy chamber")
  expect drawn(tab) == moon_drawn and sums(tab) == ["−2", "1"]
  tab.reload()
  expect drawn(tab) == moon_drawn

  // The game's keys do nothing here.
  tab.press("r")
  tab.click("Empty")
  expect drawn(tab) == empty_floor
  tab.click("Back to The First Step")
  expect steps_taken(tab) == "2"
  open_workshop(tab)
  tab.click("Undo")
  choose(tab, "2. Two Slopes")
  tab.reload()
  expect tab.texts(css(".brief h2")) == ["Two Slopes"]
  open_workshop(tab)
  expect drawn(tab) == moon_drawn
}

test "two tabs share the draft, and neither can undo what the other did" {
  (first, second) = (open_game(), open_game())
  for tab in [first, second] { open_workshop(tab) }
  first.click("Copy chamber")
  expect drawn(second) == moon_drawn and first.is_enabled("Undo")
  second.click("Empty")
  expect drawn(first) == empty_floor and first.is_disabled("Undo")
}

test "a saved draft that's damaged gives an empty floor" {
  tab = open_game()
  tab.store(:local, "draft", `{"name":"Bad","layout":"2.5.MMY"}`)
  open_workshop(tab)
  expect drawn(tab) == empty_floor
}
