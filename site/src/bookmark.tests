// Which chamber the page opens in.
import test_tabs { css, wait }
import ./helpers/floors { moon_floor, posted_floor, saved_line }
import ./helpers/player {
  address_of, choose, heading, marked_runs, open_game, press_arrows, steps_taken,
}

with test_tabs

test "a reload returns to the day's floor until its date is over, and then its run is dropped" {
  set_time_limit(120s)

  // It's half past eleven at night in the Marquesas.
  tab = open_game(time_zone: "Pacific/Marquesas")
  choose(tab, "2. Two Slopes")
  press_arrows(tab, "s")
  choose(tab, "Today's floor")
  press_arrows(tab, "s")
  tab.reload()
  expect tab.is_visible("The Floor of 2027-02-28") and steps_taken(tab) == "1"

  tab.hide()
  wait(31m)
  tab.show()
  tab.reload()
  expect tab.is_visible("Two Slopes") and marked_runs(tab) == ["2. Two Slopes: 1 step under way"]
  expect tab.stored(:local, "runs") == `{"chamber":"Two Slopes","steps":["south"]}`
  choose(tab, "Today's floor")
  expect tab.is_visible("The Floor of 2027-03-01") and steps_taken(tab) == "0"
}

test "of two tabs, only the one that was on the day's floor returns to it, as a new tab does" {
  set_time_limit(120s)
  (first, second) = (open_game(), open_game())
  choose(first, "Today's floor")
  expect open_game().is_visible("The Floor of 2027-03-01")
  second.reload()
  expect second.is_visible("The First Step")

  choose(second, "2. Two Slopes")
  first.reload()
  expect first.is_visible("The Floor of 2027-03-01") and open_game().is_visible("Two Slopes")
}

test "a reload judges the chamber again, and drops it if its saved par is false" {
  tab = open_game(address: address_of("Moon", moon_floor()))
  good = saved_line("Post", posted_floor(), 6)
  tab.store(:local, "chambers", saved_line("Moon", moon_floor(), 3) + "\n" + good, is_heard: false)
  tab.store(:session, "place", "\"{built.key_of(moon_floor(), 3)}\"", is_heard: false)
  tab.reload()
  expect heading(tab) == "The First Step" and tab.stored(:local, "chambers") == good
  expect tab.texts(css(".message")) == ["A damaged chamber was dropped."]
}
