import random
import test_tabs { BrowserTab, css }
import ./helpers/builder {
  build_moon_floor, click_tile, drawn, open_empty_draft, open_workshop, point_at, verdict,
}
import ./helpers/player { open_game, press_keys, tab_to }

with test_tabs

fn pieces(tab: BrowserTab) -> Text {
  drawn(tab).replace("A floor of 5 by 5 tiles. You start at ", "")
}

fn remark_in(tab: BrowserTab) -> Text { tab.texts(css(".remark"))[0] }

test "the keys place, move and remove things, and undo each edit" {
  set_time_limit(120s)
  tab = open_empty_draft()
  press_keys(tab, "left left left o up s right shift+s")
  placed = "the pivot. The sun is at 2 west 1 north. The sun's carving is at 1 west 1 north."
  expect pieces(tab) == "{placed} There are posts at 2 west."

  // A second sun is the first one, moved.
  press_keys(tab, "up s down left down v down enter")
  moved = placed.replace("2 west 1 north", "1 west 2 north")
  expect pieces(tab) == "{moved} There are posts at 2 west 1 south."
  press_keys(tab, "delete y")
  expect pieces(tab) == moved.replace("the pivot", "2 west 1 south")
  press_keys(tab, "z z z ctrl+z")
  expect pieces(tab) == "{placed} There are posts at 2 west."
}

test "a tile holds one thing, the start stays, and a refusal is no edit" {
  tab = open_empty_draft()
  tab.press("o")
  expect remark_in(tab) == "That tile already holds the explorer."
  tab.press("x")
  expect remark_in(tab) == "The start can be moved, but not removed." and tab.is_disabled("Undo")
  press_keys(tab, "right shift+e v left v")
  expect remark_in(tab) == "That tile already holds the explorer."
  press_keys(tab, "escape up v")
  expect pieces(tab) == "the pivot. The eye's carving is at 1 east."
}

test "the mouse uses the chosen tool, and a drag moves a piece whatever the tool" {
  set_time_limit(120s)
  tab = open_empty_draft()
  tab.click("Post")
  for east in [1.0, 2.0] { click_tile(tab, east, -2.0) }
  point_at(tab, 1.0, -2.0)
  tab.pointer_down()
  point_at(tab, -2.0, 2.0)
  tab.pointer_up()
  expect pieces(tab) == "the pivot. There are posts at 2 west 2 north, 2 east 2 south."

  tab.click("Remove")
  click_tile(tab, 2.0, -2.0)
  tab.click("Move")
  click_tile(tab, 0.0, 0.0)
  click_tile(tab, 0.0, 1.0)
  expect pieces(tab) == "1 north. There are posts at 2 west 2 north."
}

test "what's held is let go when an undo changes the floor under it" {
  tab = open_empty_draft()
  press_keys(tab, "right o v z")
  expect remark_in(tab) == "Choose something to move, or a tool below."
}

test "after a click on Empty, Enter uses the tool, until Empty is reached by Tab" {
  set_time_limit(120s)
  tab = open_empty_draft()
  tab.click("Empty")
  build_moon_floor(tab)
  press_keys(tab, "down o down")
  expect verdict(tab) == "Ready. Par is 6."
  tab.press("enter")
  expect pieces(tab).ends_with("There are posts at 1 east, 1 east 1 south.")
  expect verdict(tab).starts_with("Impossible. The moon can never lock.")
  tab.press("z")
  expect verdict(tab) == "Ready. Par is 6."
  tab_to(tab, "Empty")
  tab.press("enter")
  expect pieces(tab) == "the pivot."
}

test "after a click on Post or Undo, an arrow and Enter put down a post" {
  set_time_limit(120s)
  tab = open_empty_draft()
  build_moon_floor(tab)
  tab.click("Post")
  press_keys(tab, "down enter")
  expect pieces(tab).ends_with("There are posts at 1 east.") and verdict(tab) == "Ready. Par is 6."
  tab.click("Undo")
  expect verdict(tab) == "Ready. Par is 4."
  press_keys(tab, "down up enter")
  expect pieces(tab).ends_with("There are posts at 1 east.") and verdict(tab) == "Ready. Par is 6."
}

test "Space uses the tool, and Backspace removes a thing and chooses Remove" {
  set_time_limit(120s)
  tab = open_empty_draft()
  build_moon_floor(tab)
  tab.click("Post")
  press_keys(tab, "down space")
  expect verdict(tab) == "Ready. Par is 6."
  tab.press("backspace")
  expect verdict(tab) == "Ready. Par is 4." and remark_in(tab) == "Choose something to remove."
}

const floor_keys: List<Text> =
  ["up", "right", "down", "left", "delete"] + tools.map(it => "{it.keys}")

test "whichever button came before, a key on the floor and then Enter do as if none had the focus" {
  set_time_limit(120s)
  var rng = random.new(each(0..2))
  buttons: List<Text> = ["Copy chamber", "Undo", "Empty", "7 wide", "5 wide", "Turn sound off"]
  (tab, twin) = (open_empty_draft(), open_game(browser: "twin"))
  open_workshop(twin)
  for button in buttons + rng.sample(tools.map(it => it.label), 4) {
    (is_clicked, key) = (rng.below(2) == 0, floor_keys[rng.below(floor_keys.size)])
    for it in [tab, twin] {
      if is_clicked { it.click(button) } else { it.press_in(button, "enter") }
    }

    twin.focus(css("#draft"))
    for it in [tab, twin] { press_keys(it, "{key} enter") }
    expect tab.screen() == twin.screen()
  }
}
