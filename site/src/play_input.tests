import test_tabs { BrowserTab, css, wait }
import ./helpers/player { color_at, open_game, pixel_of, scene, settle, steps_taken, walk }
import ./scene/lens { Pixel, Place, Tilt }

with test_tabs

fn settled_game() -> BrowserTab {
  tab = open_game()
  settle()
  tab
}

fn point_at_tile(tab: BrowserTab, east: F64, north: F64) {
  pixel = pixel_of(tab, Tilt {}, Place { east, north })
  tab.point_at(css("#floor"), pixel.x, pixel.y)
}

fn click(tab: BrowserTab) {
  tab.pointer_down()
  tab.pointer_up()
}

// Whether the moon's carving is covered by the token that shows where it would stop.
fn shows_forecast(tab: BrowserTab) -> Bool {
  wait(1s)
  color_at(tab, Tilt { east: -0.012 }, Place { east: 1.12, north: 1.13 }).b > 150
}

test "pointing at a tile shows where the stone would stop, and a click walks there" {
  tab = settled_game()
  point_at_tile(tab, 1.0, -1.0)
  expect not shows_forecast(tab)
  point_at_tile(tab, 2.0, -1.0)
  expect shows_forecast(tab) and steps_taken(tab) == "0"
  tab.hover(css("h1"))
  expect not shows_forecast(tab)

  point_at_tile(tab, 2.0, -1.0)
  click(tab)
  settle()
  expect scene(tab) == "You are at 2 east 1 south. Moon is locked at 1 east 1 north."
  expect steps_taken(tab) == "3"
}

// Whether the forecast's ring, which is much brighter than any tile, is on this one.
fn shows_ring(tab: BrowserTab, east: F64, north: F64) -> Bool {
  color_at(tab, Tilt { east: -0.012 }, Place { east: east - 0.17, north: north - 0.17 }).b > 180
}

test "a mouse that comes to rest while the camera rises is shown the tile that it ends up over" {
  tab = open_game()
  wait(1s)
  point_at_tile(tab, -1.0, -1.0)
  settle()
  expect shows_ring(tab, -1.0, -1.0)
  click(tab)
  settle()
  expect scene(tab).starts_with("You are at 1 west 1 south. Moon is at 2 west 1 north")
}

type Shift = camera | undo | restart | window

// Leaves the mouse at this pixel while the floor moves under it, to the first chamber's start.
fn rest_through(tab: BrowserTab, shift: Shift, pixel: Pixel) {
  tab.press("r")
  tab.reload()
  match shift {
    :camera => wait(1s)
    :undo => walk(tab, "n")
    :restart => walk(tab, "ess")
    :window => {
      tab.resize(1100, 760)
      settle()
    }
  }

  tab.point_at(css("#floor"), pixel.x, pixel.y)
  match shift {
    :camera => {}
    :undo => tab.press("z")
    :restart => tab.press("r")
    :window => tab.resize(900, 540)
  }

  settle()
}

test "however the floor moves under a resting mouse, a click goes where the forecast shows" {
  set_time_limit(120s)
  shift = each(Shift.camera, :undo, :restart, :window)
  tab = open_game()

  // These are just either side of the line between two tiles.
  for (east, north) in [(-1.0, -1.42), (-1.0, -1.58), (1.0, -1.42), (1.0, -1.58)] {
    rest_through(tab, shift, pixel_of(tab, Tilt {}, Place { east, north }))
    ringed = [1, 2].filter(south => shows_ring(tab, east, -F64(south)))
    expect ringed.size == 1
    click(tab)
    wait(2s)
    side = if east < 0.0 { "west" } else { "east" }
    expect scene(tab).starts_with("You are at 1 {side} {ringed[0]} south.")
  }
}

test "a walk stops when a stone slides, even if it was a double click" {
  tab = settled_game()
  point_at_tile(tab, 0.0, 2.0)
  click(tab)
  click(tab)
  settle()
  expect scene(tab).starts_with("You are at 1 north. Moon is at 2 west 2 north")
}

test "a double click at a person's pace stops there too, and a later click walks on" {
  set_time_limit(120s)
  tab = settled_game()
  tab.set_frame_rate(10)
  wait(1s)
  point_at_tile(tab, 0.0, 2.0)
  click(tab)
  wait(300ms)
  click(tab)
  expect steps_taken(tab) == "1"

  wait(500ms)
  click(tab)
  expect steps_taken(tab) == "2"
}

test "a right click, or a click on a stone or off the floor, does nothing" {
  tab = settled_game()
  point_at_tile(tab, 1.0, 0.0)
  tab.right_click(css("#floor"))
  point_at_tile(tab, -2.0, 1.0)
  click(tab)
  point_at_tile(tab, 3.0, 0.0)
  click(tab)
  expect steps_taken(tab) == "0"
}

test "a swipe takes one step, a tap walks, and a pinch does nothing" {
  tab = settled_game()
  floor = css("#floor")
  tab.finger_down(floor, 200.0, 200.0)
  tab.finger_move(floor, 230.0, 400.0)
  tab.finger_up()
  expect steps_taken(tab) == "1"

  tab.finger_down(floor, 200.0, 300.0)
  tab.finger_down(floor, 300.0, 300.0, finger: 2)
  tab.finger_move(floor, 400.0, 300.0, finger: 2)
  tab.finger_up(finger: 2)
  tab.finger_up()
  expect steps_taken(tab) == "1"

  pixel = pixel_of(tab, Tilt {}, Place { east: 1.0, north: -1.0 })
  tab.finger_down(floor, pixel.x, pixel.y)
  tab.finger_up()
  wait(2s)
  expect scene(tab).starts_with("You are at 1 east 1 south.") and steps_taken(tab) == "2"
}

test "a hint is drawn even though the mouse is resting on another tile" {
  tab = settled_game()
  point_at_tile(tab, 0.0, -1.0)
  expect not shows_forecast(tab)
  tab.press("h")
  expect shows_forecast(tab)
}
