import test_tabs { css }
import ./player { choose, open_game, press_arrows, scene, steps_taken }

with test_tabs

test "a reload brings back the run, and Undo takes it back a step at a time" {
  set_time_limit(120s)
  tab = open_game()
  choose(tab, "16. The Sanctum")
  start = scene(tab)
  press_arrows(tab, "eneenwwnss")
  tab.reload()
  expect steps_taken(tab) == "10" and scene(tab).starts_with("You are at 1 east 1 north.")
  expect tab.texts(css(".ledger tbody tr:last-child td")) == ["Sum", "16", "11"]
  tab.press("h")
  expect tab.has_text(css(".notice p"), "The door is 26 steps away.")

  tab.press("z")
  expect steps_taken(tab) == "9" and scene(tab).starts_with("You are at 1 east 2 north.")
  for _ in 0..9 { tab.press("z") }
  expect steps_taken(tab) == "0" and scene(tab) == start and tab.is_disabled("Undo")
}

test "a look at another chamber leaves the run as it was" {
  tab = open_game()
  press_arrows(tab, "ee")
  choose(tab, "2. Two Slopes")
  choose(tab, "1. The First Step")
  expect steps_taken(tab) == "2"
  expect scene(tab) == "You are at 2 east. Moon is locked at 1 east 1 north."
}
