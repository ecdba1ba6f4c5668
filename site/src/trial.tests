// Playing a draft without saving it.
import random
import test_tabs { BrowserTab, css, role, wait }
import ./helpers/builder {
  drawn, go_back, moon_drawn, open_empty_draft, open_moon_draft, open_workshop, save_as,
  trial_heading, try_draft, verdict,
}
import ./helpers/floors { moon_floor, posted_floor }
import ./helpers/player {
  address_of, choose, delete, heading, marked_runs, my_chambers, open_game, press_arrows,
  press_keys, scene, score, settle, steps_taken, tab_to, walk,
}

with test_tabs

test "by keys alone, a draft is tried and won, and is then as it was, with its edits to undo" {
  set_time_limit(120s)
  tab = open_game()
  press_keys(tab, "c shift+tab enter left left up m right right right shift+m")
  expect verdict(tab) == "Ready. Par is 4."
  if each(true, false) {
    tab.press("t")
  } else {
    tab_to(tab, "Try it")
    tab.press("enter")
  }

  expect heading(tab) == trial_heading and score(tab) == ["0", "4"]
  walk(tab, "eeww")
  expect tab.is_visible(role(:img, "3 of 3 stars"))
  expect tab.is_focused(css(".victory button", text: "Back to the workshop"))
  tab.press("enter")
  expect drawn(tab) == moon_drawn and verdict(tab) == "Ready. Par is 4."
  expect my_chambers(tab).is_empty()
  tab.press("c")
  expect tab.is_visible("0 of 48 stars")
  press_keys(tab, "escape z")
  expect drawn(tab) == moon_drawn.replace(" The moon's carving is at 1 east 1 north.", "")
}

fn expect_no_trial(tab: BrowserTab, reason: Str) {
  expect verdict(tab).starts_with(reason) and tab.is_disabled("Try it")
  tab.focus(css("#draft"))
  tab.press("t")
  expect heading(tab) == "Workshop"
}

test "a draft can be tried just when it's ready, whatever its name" {
  set_time_limit(120s)
  tab = open_empty_draft()
  expect_no_trial(tab, "Unfinished.")
  tab.click("Copy chamber")
  tab.type("Threshold", "8")
  expect_no_trial(tab, "Impossible.")
  press_keys(tab, "z up y")
  expect_no_trial(tab, "Already tipping.")

  // The verdict on this edit hasn't come yet.
  tab.press("z")
  expect tab.is_disabled("Try it")
  for name in ["", "x".repeat(41)] {
    tab.type("Name", name)
    tab.press("t")
    expect heading(tab) == "Workshop"
    tab.type("Name", name)
    expect tab.is_disabled("Save and play")
    try_draft(tab)
    go_back(tab)
    expect tab.value("Name") == name
  }
}

test "a trial has hints, warnings, undo and restart, and each begins afresh" {
  set_time_limit(120s)
  tab = open_moon_draft()
  try_draft(tab)
  tab.click("Hint")
  expect tab.texts(css(".notice p")) == ["Go 2 east. The door is 4 steps away."]
  walk(tab, "n")
  expect tab.is_visible("The door can't be opened from here.")
  tab.click("Undo")
  press_arrows(tab, "ee")
  tab.click("Restart")
  press_arrows(tab, "e")
  expect steps_taken(tab) == "1"
  go_back(tab)
  try_draft(tab)
  expect scene(tab).starts_with("You are at the pivot.") and steps_taken(tab) == "0"
  expect tab.is_disabled("Undo")
}

test "a reload ends a trial in the workshop, and the chamber from before has its run" {
  set_time_limit(120s)
  tab = open_game()
  choose(tab, "16. The Sanctum")
  press_arrows(tab, "en")
  open_workshop(tab)
  tab.click("Copy chamber")
  sanctum = drawn(tab)
  try_draft(tab)
  expect score(tab) == ["0", "36"]
  press_arrows(tab, "e")
  tab.reload()
  expect drawn(tab) == sanctum
  tab.click("Back to The Sanctum")
  expect steps_taken(tab) == "2"
}

test "the chamber from before a trial is the one to copy, and keeps its hint and what it can undo" {
  set_time_limit(120s)
  tab = open_moon_draft()
  choose(tab, "2. Two Slopes")
  press_keys(tab, "down down r down h")
  open_workshop(tab)
  try_draft(tab)
  press_keys(tab, "right right b")
  tab.click("Copy chamber")
  expect tab.value("Name") == "Two Slopes" and verdict(tab) == "Ready. Par is 8."
  tab.click("Back to Two Slopes")
  expect scene(tab).starts_with("You are at 1 south.") and tab.has_text(css(".notice p"), "Go ")
  press_keys(tab, "z z")
  expect steps_taken(tab) == "2"
}

fn all_saved(tab: BrowserTab) -> List<Text?> {
  ["draft", "chambers", "records", "runs", "place"].map(key => tab.stored(:local, key))
    + ["place", "workshop"].map(key => tab.stored(:session, key))
}

test "no key of the game's or the workshop's saves anything in a trial, or edits the draft" {
  set_time_limit(120s)
  tab = open_moon_draft()
  press_keys(tab, "down down o left")
  (before, saved) = (drawn(tab), all_saved(tab))
  try_draft(tab)
  press_keys(tab, "s z ctrl+z o x y l e p shift+l v enter delete up h r t d d a a")
  settle()
  expect tab.is_visible("4 steps. Nobody could take fewer.") and all_saved(tab) == saved
  tab.press("b")
  expect drawn(tab) == before and all_saved(tab) == saved
}

test "during a trial the list marks the chamber from before, and choosing anything there ends it" {
  set_time_limit(120s)
  (label, name, steps) = each(
    ("1. The First Step", "The First Step", "1"),
    ("2. Two Slopes", "Two Slopes", "0"),
    ("Today's floor", "The Floor of 2027-03-01", "0"),
  )

  tab = open_game()
  press_arrows(tab, "s")
  open_workshop(tab)
  tab.click("Copy chamber")
  try_draft(tab)
  press_arrows(tab, "ee")
  expect marked_runs(tab) == ["1. The First Step: 1 step under way"]
  tab.press("c")
  expect tab.texts(css("[aria-current=true] b")) == ["1. The First Step"]
  tab.click(css(".door b", text: "Workshop"))
  expect drawn(tab) == moon_drawn

  try_draft(tab)
  choose(tab, label)
  expect heading(tab) == name and steps_taken(tab) == steps
  press_arrows(tab, "s")
  after = steps_taken(tab)
  tab.reload()
  expect heading(tab) == name and steps_taken(tab) == after and after != steps
}

test "a good link ends a trial, even if it's to the same floor, and a bad one doesn't" {
  set_time_limit(120s)
  tab = open_moon_draft()
  try_draft(tab)
  press_arrows(tab, "e")
  tab.visit("/#nothing")
  expect tab.is_visible("That link couldn't be used.")
  expect heading(tab) == trial_heading and steps_taken(tab) == "1"
  tab.visit(address_of("Sent", each(moon_floor(), posted_floor())))
  expect heading(tab) == "Sent" and steps_taken(tab) == "0"
  tab.reload()
  expect heading(tab) == "Sent"
}

test "trying a chamber that's already saved leaves its run and its best alone" {
  set_time_limit(120s)
  tab = open_game(address: address_of("Moon", moon_floor()))
  press_arrows(tab, "eweeww")
  press_keys(tab, "r down")
  open_workshop(tab)
  tab.click("Copy chamber")
  try_draft(tab)
  expect score(tab) == ["0", "4"]
  press_arrows(tab, "eeww")
  expect my_chambers(tab) == ["Moon Best 6, par 4 1 step under way"]
  choose(tab, "Moon")
  expect heading(tab) == "Moon" and score(tab) == ["1", "4", "6"]
  expect my_chambers(open_game()) == ["Moon Best 6, par 4 1 step under way"]
}

test "a trial goes on when the chamber from before is deleted, which takes that chamber's run" {
  set_time_limit(120s)
  tab = open_game()
  choose(tab, "2. Two Slopes")
  press_arrows(tab, "s")
  tab.visit(address_of("Moon", moon_floor()))
  press_arrows(tab, "ee")
  open_workshop(tab)
  tab.click("Copy chamber")
  try_draft(tab)
  press_arrows(tab, "e")
  delete(if each(true, false) { tab } else { open_game() }, "Moon")
  press_arrows(tab, "ew")
  expect heading(tab) == trial_heading and steps_taken(tab) == "3"
  if each(true, false) {
    go_back(tab)
    tab.click("Back to Two Slopes")
    expect steps_taken(tab) == "1" and my_chambers(tab).is_empty()
  } else {
    tab.visit(address_of("Moon", moon_floor()))
    expect my_chambers(tab) == ["Moon Par 4"]
  }
}

// What the page shows after each of some keys that are pressed at random.
fn play_at_random(tab: BrowserTab, seed: Int) -> List<List<Text>> {
  var rng = random.new(seed), seen = List<List<Text>>()
  for _ in 0..16 {
    tab.press(["w", "a", "s", "d", "w", "a", "s", "d", "z", "z", "r", "h"][rng.below(12)])
    wait(2s)
    seen.push([scene(tab)] + score(tab)[..2] + tab.texts(css(".notice p, .victory p, .reading p")))
  }

  seen
}

test "the same keys show the same things in a trial as in the chamber that its draft is saved as" {
  set_time_limit(120s)
  (seed, label) = each((1, "1. The First Step"), (2, "4. Sun and Moon"), (3, "13. Outweighed"))
  tab = open_game()
  choose(tab, label)
  open_workshop(tab)
  tab.click("Copy chamber")
  try_draft(tab)
  tried = play_at_random(tab, seed)
  go_back(tab)
  save_as(tab, "Saved")
  expect play_at_random(tab, seed) == tried and tried.any(it => it != tried[0])
}

test "clicking, typing and reloading at random never breaks a trial" {
  set_time_limit(120s)
  tab = open_moon_draft()
  try_draft(tab)
  tab.run_random_steps(40)
}
