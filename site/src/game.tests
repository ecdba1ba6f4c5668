import test_tabs { role, wait }
import ./helpers/player { open_game, press_arrows, scene, score, settle, steps_taken, walk }

with test_tabs

test "a perfect run earns three stars, and Enter goes on to a fresh chamber" {
  tab = open_game()
  walk(tab, "eew")
  expect not tab.is_visible("The door opens")
  walk(tab, "w")
  expect tab.is_visible("The door opens") and tab.is_visible("4 steps. Nobody could take fewer.")
  expect tab.is_visible(role(:img, "3 of 3 stars"))

  tab.press("enter")
  expect tab.is_visible("Chamber 2 of 16") and tab.is_visible("Two Slopes")
  expect score(tab)[..2] == ["0", "8"]
  expect tab.is_disabled("Undo") and not tab.is_visible("The door opens")
  walk(tab, "s")
  expect scene(tab).starts_with("You are at 1 south.")
}

test "a longer run earns fewer stars, and a blocked step isn't counted" {
  tab = open_game()
  walk(tab, "eeeewnsw")

  // The rim blocks two steps and the moon blocks one, so it's e, e, w, s, w and then n.
  walk(tab, "n")
  expect tab.is_visible("6 steps. It can be done in 4.")
  expect tab.is_visible(role(:img, "2 of 3 stars"))
  tab.click("Play again")
  expect steps_taken(tab) == "0" and not tab.is_visible("The door opens")
}

test "Undo frees a stone again, even while it's still sliding" {
  tab = open_game()
  press_arrows(tab, "ee")
  wait(each(0ms, 500ms, 3s))
  tab.click("Undo")
  settle()
  expect scene(tab)
    == "You are at 1 east. Moon is at 2 west 1 north, and belongs at 1 east 1 north."
  expect steps_taken(tab) == "1"

  // The keys still work after the button that has the focus is disabled.
  tab.click("Undo")
  expect tab.is_disabled("Undo") and tab.is_disabled("Restart")
  tab.press("z")
  walk(tab, "s")
  expect steps_taken(tab) == "1"
}

test "a restart can be undone, even if it was pressed twice" {
  tab = open_game()
  walk(tab, "ees")
  tab.press("r")
  tab.press("r")
  expect steps_taken(tab) == "0"
    and scene(tab).starts_with("You are at the pivot. Moon is at 2 west")
  tab.press("z")
  expect steps_taken(tab) == "3"
  expect scene(tab) == "You are at 2 east 1 south. Moon is locked at 1 east 1 north."
}
