// Saving a draft whose door has been opened in a trial.
import test_tabs { BrowserTab, css }
import ./helpers/builder {
  build_moon_floor, go_back, open_empty_draft, open_moon_draft, open_workshop, save_as,
  trial_heading, try_draft, verdict,
}
import ./helpers/floors { moon_floor }
import ./helpers/player {
  address_of, delete, heading, my_chambers, open_game, press_arrows, press_keys, score,
}

with test_tabs

// It goes back at once, without waiting for the door to be shown open.
fn try_route(tab: BrowserTab, route: Str) {
  try_draft(tab)
  press_arrows(tab, route)
  go_back(tab)
}

test "saving credits the shortest trial, which is then kept like any best" {
  set_time_limit(120s)
  tab = open_moon_draft()
  for route in each(["eweeww", "eweweeww"], ["eweweeww", "eweeww"]) { try_route(tab, route) }
  save_as(tab, "Mine")
  for _ in 0..2 {
    expect heading(tab) == "Mine" and score(tab) == ["0", "4", "6"]
    expect my_chambers(tab) == ["Mine Best 6, par 4"]
    tab.press("c")
    expect tab.attribute(css(".my-chambers .stars"), "aria-label") == "2 of 3 stars"
    expect tab.texts(css(".doors small"))[0] == "Par 4" and tab.is_visible("0 of 48 stars")
    tab.reload()
  }
}

test "a trial that didn't open the door leaves no best and no run" {
  tab = open_moon_draft()
  press_keys(tab, "right o")
  try_route(tab, "se")
  save_as(tab, "Post")
  expect score(tab) == ["0", "6"] and my_chambers(tab) == ["Post Par 6"]
}

test "a reload forgets a trial that opened the door" {
  set_time_limit(120s)
  tab = open_empty_draft()
  build_moon_floor(tab)
  try_route(tab, "eeww")
  tab.reload()
  expect verdict(tab) == "Ready. Par is 4."
  tab.click("Save and play")
  expect heading(tab) == "My chamber" and score(tab) == ["0", "4"]
}

test "a run is credited to the floor that was tried, whatever is edited or tried in between" {
  set_time_limit(120s)
  tab = open_moon_draft()
  try_route(tab, "eweeww")

  // The same steps would open this one, which has a post in a corner.
  press_keys(tab, "right right down down o")
  save_as(tab, "Corner")
  expect score(tab) == ["0", "4"]
  open_workshop(tab)
  try_route(tab, "eeww")
  tab.press("x")
  save_as(tab, "Moon")
  expect my_chambers(tab) == ["Corner Par 4", "Moon Best 6, par 4"]
  open_workshop(tab)
  tab.press("o")
  save_as(tab, "Corner")
  expect my_chambers(tab) == ["Corner Best 4, par 4", "Moon Best 6, par 4"]
}

test "a trial goes on with its own floor while another tab edits the draft and saves it" {
  set_time_limit(120s)
  (tab, other) = (open_moon_draft(), open_game())
  try_draft(tab)
  open_workshop(other)
  press_keys(other, "right o")
  save_as(other, "Post")
  press_arrows(tab, "eeww")
  expect heading(tab) == trial_heading and score(tab) == ["4", "4"]
  go_back(tab)
  save_as(tab, "Post")
  expect score(tab) == ["0", "6"]

  open_workshop(tab)
  press_keys(tab, "right x")
  save_as(tab, "Moon")
  expect my_chambers(other) == ["Post Par 6", "Moon Best 4, par 4"]
}

test "saving a chamber again keeps the lower of its best and the trial's, and a link credits none" {
  set_time_limit(120s)
  (route, best) = each(("eeww", "4"), ("eweweeww", "6"))
  tab = open_moon_draft()
  try_route(tab, route)
  tab.visit(address_of("Moon", moon_floor()))
  expect score(tab) == ["0", "4"]
  press_arrows(tab, "eweeww")
  open_workshop(tab)
  save_as(tab, "Moon")
  expect score(tab) == ["0", "4", best]
}

test "an open door counts though it's undone, even if storage is full, and only once" {
  set_time_limit(120s)
  tab = open_moon_draft()
  tab.set_storage_full(each(false, true))
  try_draft(tab)
  press_arrows(tab, "eeww")
  press_keys(tab, "z r b")
  save_as(tab, "Moon")
  expect score(tab) == ["0", "4", "4"]
  delete(tab, "Moon")
  open_workshop(tab)
  save_as(tab, "Moon")
  expect score(tab) == ["0", "4"]
}
