import test_tabs { css, wait }
import ./helpers/player {
  choose, heading, open_game, press_arrows, scene, score, settle, steps_taken, walk,
}

with test_tabs

test "the arrow keys don't walk behind the atlas, and closing it leaves the game as it was" {
  tab = open_game()
  walk(tab, "e")
  tab.click("Chambers")
  press_arrows(tab, "ee")
  tab.press("escape")
  expect steps_taken(tab) == "1"
  press_arrows(tab, "s")
  expect steps_taken(tab) == "2"
}

test "choosing the chamber that's being played goes on with the run, and keeps its hint" {
  set_time_limit(120s)
  tab = open_game()
  label = each("2. Two Slopes", "Today's floor")
  choose(tab, label)
  walk(tab, "sew")
  tab.press("h")
  (steps, room, hint) = (steps_taken(tab), scene(tab), tab.texts(css(".notice p")))
  expect steps != "0" and hint.size == 1

  choose(tab, label)
  expect (steps_taken(tab), scene(tab), tab.texts(css(".notice p"))) == (steps, room, hint)
}

test "choosing it once its door is open is a restart, which can be undone" {
  tab = open_game()
  walk(tab, "eeww")
  choose(tab, "1. The First Step")
  expect steps_taken(tab) == "0" and not tab.is_visible("The door opens")
  tab.press("z")
  expect steps_taken(tab) == "4" and tab.is_visible("The door opens")
}

test "choosing a chamber in the middle of a slide shows only the new one" {
  tab = open_game()
  press_arrows(tab, "eeww")
  choose(tab, "4. Sun and Moon")
  settle()
  expect scene(tab).starts_with("You are at the pivot. Moon is at 2 west 1 south")
  expect not tab.is_visible("The door opens")
}

test "the last door leads back to the atlas" {
  set_time_limit(120s)
  tab = open_game()
  choose(tab, "16. The Sanctum")
  walk(tab, "eneenwwnsswwwwweeeeeeesssssnnnwwwwee")
  expect tab.is_visible("The last door opens")
    and tab.is_visible("36 steps. Nobody could take fewer.")
  tab.click("All chambers")
  expect tab.is_visible("3 of 48 stars")
}

// A test begins at 09:00 UTC on 1 March 2027, which is still February in Honolulu.
test "everyone with the same date gets the same floor, and that date is their own" {
  set_time_limit(120s)
  first_of_march =
    "Moon is at 2 east 2 south, and belongs at 3 east 3 south. Eye is at 3 east 2 north"
  last_of_february =
    "Leaf is at 2 east 2 north, and belongs at 2 east 3 north. Moon is at 2 east 3 south"
  (zone, date, par, stones) = each(
    ("Europe/London", "2027-03-01", "16", first_of_march),
    ("Asia/Tokyo", "2027-03-01", "16", first_of_march),
    ("Pacific/Honolulu", "2027-02-28", "17", last_of_february),
  )

  tab = open_game(time_zone: zone)
  choose(tab, "Today's floor")
  expect heading(tab) == "The Floor of {date}"
  expect score(tab) == ["0", par]
  expect scene(tab).starts_with("You are at the pivot. {stones}")
}

test "an atlas that's left open past midnight offers the new day's floor" {
  set_time_limit(120s)

  // It's half past eleven at night in the Marquesas.
  tab = open_game(time_zone: "Pacific/Marquesas")
  tab.store(:local, "records", `{"best":{"The Floor of 2027-02-28":20}}`)
  tab.click("Chambers")
  expect tab.texts(css(".daily small")) == ["You've opened it in 20 steps."]

  tab.hide()
  wait(31m)
  tab.show()
  expect tab.texts(css(".daily small")) == ["A new chamber each day, and the same for everyone."]
  tab.click(css(".daily"))
  expect heading(tab) == "The Floor of 2027-03-01"
}

test "a miniature has its stone and its carving in place, with north at the top" {
  tab = open_game()
  tab.click("Chambers")
  stone = css(".doors > :nth-child(3) rect")
  carving = css(".doors > :nth-child(3) .carving")
  expect tab.attribute(stone, "x") == "-1.45" and tab.attribute(stone, "y") == "-1.45"
  expect tab.attribute(carving, "cx") == "2" and tab.attribute(carving, "cy") == "-2"
}
