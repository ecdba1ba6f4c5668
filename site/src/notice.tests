import test_tabs { css, wait }
import ./helpers/player { choose, color_at, open_game, scene, settle, steps_taken, walk }
import ./scene/lens { Place, Tilt }

with test_tabs

const dead_end = "The door can't be opened from here."

test "a hint is drawn on the floor, counts down as it's followed, and goes if it isn't" {
  tab = open_game()
  notice = css(".notice p")
  moon_stop = Place { east: 1.12, north: 1.13 }
  settle()
  expect color_at(tab, Tilt {}, moon_stop).b < 150
  tab.click("Hint")
  wait(1s)
  expect tab.texts(notice) == ["Go 2 east. The door is 4 steps away."]
  expect color_at(tab, Tilt {}, moon_stop).b > 150

  walk(tab, "e")
  expect tab.texts(notice) == ["Go 1 east. The door is 3 steps away."]
  walk(tab, "s")
  expect tab.count(notice) == 0
  tab.press("h")
  expect tab.count(notice) == 1
  tab.press("z")
  expect tab.count(notice) == 0
}

test "a small floor points out a dead end, and rewinds to just before the step that lost it" {
  tab = open_game()
  choose(tab, "4. Sun and Moon")
  walk(tab, "ee")
  expect not tab.is_visible(dead_end)
  walk(tab, "snw")
  expect tab.is_visible(dead_end) and steps_taken(tab) == "5"
  tab.click("Rewind to where it can")
  expect not tab.is_visible(dead_end)
  expect steps_taken(tab) == "2" and scene(tab).starts_with("You are at 2 east.")
}

test "a larger floor keeps a dead end to itself while stones can move, until it's asked" {
  tab = open_game()
  choose(tab, "13. Outweighed")
  walk(tab, "w")
  expect not tab.is_visible(dead_end)
  tab.click("Hint")
  expect tab.is_visible(dead_end)
  tab.click("Rewind to where it can")
  tab.click("Hint")
  expect tab.texts(css(".notice p"))[0].starts_with("Go ")

  // After these steps, no stone can ever move again.
  walk(tab, "nw")
  expect tab.is_visible(dead_end)
}

test "Tight Fit is small too, so it points out a dead end while its stones can still move" {
  tab = open_game()
  choose(tab, "11. Tight Fit")
  walk(tab, "w")
  expect not tab.is_visible(dead_end)
  walk(tab, "n")
  expect tab.is_visible(dead_end)
}

test "a hint doesn't outlast a restart, or follow the player to another chamber" {
  set_time_limit(120s)
  tab = open_game()
  notice = css(".notice p")
  choose(tab, "2. Two Slopes")
  walk(tab, "s")
  tab.press("h")
  expect tab.texts(notice) == ["Go 1 south. The door is 7 steps away."]
  tab.press("r")
  expect tab.count(notice) == 0

  tab.press("h")
  expect tab.count(notice) == 1
  choose(tab, "13. Outweighed")
  expect tab.count(notice) == 0

  walk(tab, "w")
  tab.press("h")
  expect tab.is_visible(dead_end)
  choose(tab, "2. Two Slopes")
  expect tab.count(notice) == 0
}
