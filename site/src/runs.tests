// Which runs under way are kept, and how they come back.
import test_tabs { css, role }
import ./helpers/player {
  choose, marked_runs, open_game, press_arrows, scene, score, steps_taken, walk,
}

with test_tabs

test "a reload brings back the run, and Undo takes it back a step at a time" {
  set_time_limit(120s)
  tab = open_game()
  choose(tab, "16. The Sanctum")
  start = scene(tab)
  press_arrows(tab, "eneenwwnss")
  tab.reload()
  expect steps_taken(tab) == "10" and scene(tab).starts_with("You are at 1 east 1 north.")
  expect tab.texts(css(".ledger tbody tr:last-child td")) == ["Sum", "16", "11"]
  tab.press("h")
  expect tab.has_text(css(".notice p"), "The door is 26 steps away.")

  tab.press("z")
  expect steps_taken(tab) == "9" and scene(tab).starts_with("You are at 1 east 2 north.")
  for _ in 0..9 { tab.press("z") }
  expect steps_taken(tab) == "0" and scene(tab) == start and tab.is_disabled("Undo")
}

test "a look at another chamber leaves the run as it was, and the atlas marks both" {
  set_time_limit(120s)
  tab = open_game()
  press_arrows(tab, "ee")
  choose(tab, "2. Two Slopes")
  press_arrows(tab, "ssn")
  expect marked_runs(tab)
    == ["1. The First Step: 2 steps under way", "2. Two Slopes: 3 steps under way"]
  for _ in 0..2 {
    choose(tab, "1. The First Step")
    expect steps_taken(tab) == "2"
    expect scene(tab) == "You are at 2 east. Moon is locked at 1 east 1 north."
  }

  walk(tab, "ww")
  expect tab.is_visible("4 steps. Nobody could take fewer.")
    and tab.is_visible(role(:img, "3 of 3 stars"))
  expect marked_runs(tab) == ["2. Two Slopes: 3 steps under way"]
  tab.reload()
  expect score(tab) == ["0", "4", "4"]
  expect scene(tab).starts_with("You are at the pivot. Moon is at 2 west 1 north")
  choose(tab, "2. Two Slopes")
  expect steps_taken(tab) == "3"
  expect scene(tab).starts_with("You are at 1 south. Moon is at 2 east 2 south,")
}

test "a restart leaves no run" {
  tab = open_game()
  press_arrows(tab, "e")
  expect marked_runs(tab) == ["1. The First Step: 1 step under way"]
  tab.press("r")
  tab.reload()
  expect steps_taken(tab) == "0" and marked_runs(tab).is_empty()
}

test "two tabs in one chamber each go on with their own run, and the later change is kept" {
  set_time_limit(120s)
  (first, second) = (open_game(), open_game())
  press_arrows(first, "ee")
  press_arrows(second, "s")
  expect marked_runs(first) == ["1. The First Step: 2 steps under way"]

  // The rim blocks this step, so it isn't a change, and nor is leaving.
  press_arrows(first, "e")
  choose(first, "2. Two Slopes")
  expect marked_runs(first) == ["1. The First Step: 1 step under way"]
  choose(first, "1. The First Step")
  expect scene(first).starts_with("You are at 1 south.")
}

test "today's floor keeps its run too" {
  set_time_limit(120s)
  tab = open_game()
  choose(tab, "Today's floor")
  press_arrows(tab, "s")
  expect marked_runs(tab) == ["Today's floor: 1 step under way"]
  choose(tab, "2. Two Slopes")
  tab.reload()
  expect marked_runs(tab) == ["Today's floor: 1 step under way"]
  choose(tab, "Today's floor")
  expect steps_taken(tab) == "1" and scene(tab).starts_with("You are at 1 south.")
}

test "Next chamber goes on with the run that was left there" {
  tab = open_game()
  choose(tab, "2. Two Slopes")
  press_arrows(tab, "ssn")
  choose(tab, "1. The First Step")
  walk(tab, "eeww")
  tab.click("Next chamber")
  expect tab.is_visible("Two Slopes") and steps_taken(tab) == "3"
}

test "a dead end is warned of again, and the rewind is kept too" {
  tab = open_game()
  press_arrows(tab, "n")
  tab.reload()
  expect steps_taken(tab) == "1" and tab.is_visible("The door can't be opened from here.")
  tab.click("Rewind to where it can")
  expect steps_taken(tab) == "0" and scene(tab).starts_with("You are at the pivot.")
  tab.reload()
  expect steps_taken(tab) == "0"
}

test "a hint isn't kept" {
  tab = open_game()
  press_arrows(tab, "e")
  tab.press("h")
  expect tab.count(css(".notice p")) == 1
  tab.reload()
  expect steps_taken(tab) == "1" and tab.count(css(".notice p")) == 0
}

test "an open door ends the run, unless its last step is taken back" {
  tab = open_game()
  press_arrows(tab, "eeww")
  is_undone = each(false, true)
  if is_undone { tab.press("z") }
  tab.reload()
  expect score(tab) == [if is_undone { "3" } else { "0" }, "4", "4"]
}

test "a saved run that opens the door earns no record, and costs no other chamber its run" {
  tab = open_game()
  won = `{"chamber":"The First Step","steps":["east","east","west","west"]}`
  tab.store(:local, "runs", won + "\n" + `{"chamber":"Two Slopes","steps":["south"]}`)
  tab.reload()
  expect score(tab) == ["0", "4"] and tab.is_disabled("Undo")
  choose(tab, "3. Counterweight")
  expect marked_runs(tab) == ["2. Two Slopes: 1 step under way"]
  press_arrows(tab, "e")
  choose(tab, "2. Two Slopes")
  expect steps_taken(tab) == "1"
}
