// Presses that weren't meant for what they land on.
import test_tabs { BrowserTab, css, wait }
import ./helpers/builder {
  build_moon_floor, drawn, moon_drawn, open_workshop, spot, try_draft, verdict,
}
import ./helpers/floors { posted_floor }
import ./helpers/player {
  address_of, choose, marked_runs, open_device, pixel_of, press_keys, scene, settle, steps_taken,
  swipe_east, walk,
}
import ./scene/lens { Pixel, Place, Tilt }

with test_tabs

// A tab, and whether it's pressed by a finger or a mouse.
data Hand { tab: BrowserTab, is_touch: Bool }

fn open_hand(is_touch: Bool) -> Hand {
  tab = if is_touch { open_device(360, 640) } else { open_device(1280, 720, is_touch: false) }
  wait(2s)
  Hand { tab, is_touch }
}

// Clicks or taps whatever is at this point of the window.
fn Hand.press(self, at: Pixel) {
  frame = css(if @tab.count(css("dialog[open]")) == 0 { "body" } else { "dialog[open]" })
  box = @tab.bounding_box(frame)
  if @is_touch {
    @tab.finger_down(frame, at.x - box.x, at.y - box.y)
    @tab.finger_up()
  } else {
    @tab.point_at(frame, at.x - box.x, at.y - box.y)
    @tab.pointer_down()
    @tab.pointer_up()
  }
}

fn Hand.press_twice(self, at: Pixel, gap: Duration) {
  @press(at)
  wait(gap)
  @press(at)
}

// A point of the window, given by how far across the target it is and how far down.
fn Hand.part_of(self, target: Str, across: F64 = 0.5, down: F64 = 0.5) -> Pixel {
  box = @tab.bounding_box(target)
  Pixel { x: box.x + across * box.width, y: box.y + down * box.height }
}

fn Hand.on_canvas(self, pixel: Pixel) -> Pixel {
  corner = @part_of(css("#floor, #draft"), across: 0.0, down: 0.0)
  Pixel { x: corner.x + pixel.x, y: corner.y + pixel.y }
}

fn door(label: Str) -> Text { css(".door", showing: label) }

test "a double click or tap on a chamber in the list takes no step" {
  set_time_limit(120s)
  (is_touch, label, down) = each(
    (false, "6. The Swing", 0.5),
    (false, "1. The First Step", 0.9),
    (true, "1. The First Step", 0.2),
  )

  hand = open_hand(is_touch)
  for gap in [150ms, 500ms] {
    hand.tab.press("c")
    hand.press_twice(hand.part_of(door(label), down: down), gap)
    expect steps_taken(hand.tab) == "0" and marked_runs(hand.tab).is_empty()
    wait(1s)
  }
}

test "after that, a key or a swipe walks at once, and so does a click a second later" {
  set_time_limit(120s)
  hand = open_hand(each(false, true))
  tab = hand.tab
  east = hand.on_canvas(pixel_of(tab, Tilt {}, Place { east: 1.0 }))
  tab.press("c")
  here = hand.part_of(door("1. The First Step"), down: 0.2)
  hand.press_twice(here, 150ms)
  tab.press("right")
  expect steps_taken(tab) == "1"
  tab.press("z")
  top = tab.bounding_box(css("#floor")).y
  tab.finger_down(css("#floor"), here.x, here.y - top)
  tab.finger_move(css("#floor"), here.x + 60.0, here.y - top)
  tab.finger_up()
  expect steps_taken(tab) == "1"
  tab.press("z")
  wait(1s)
  hand.press(east)
  expect steps_taken(tab) == "1"
}

test "a quick second click that's more than 40 pixels from the first walks" {
  hand = open_hand(false)
  tab = hand.tab
  east = hand.on_canvas(pixel_of(tab, Tilt {}, Place { east: 1.0 }))
  tab.press("c")
  label = hand.part_of(css(".door b", text: "1. The First Step"))
  expect (east.x - label.x).hypot(east.y - label.y) > 40.0
  hand.press(label)
  wait(150ms)
  hand.press(east)
  settle()
  expect scene(tab).starts_with("You are at 1 east.") and steps_taken(tab) == "1"
}

test "a double click on Workshop in the list doesn't edit the draft" {
  set_time_limit(120s)
  hand = open_hand(false)
  tab = hand.tab
  open_workshop(tab)
  build_moon_floor(tab)
  tab.click("Post")
  free = hand.on_canvas(spot(tab, Place { north: 2.3 }))
  tab.click("Back to The First Step")
  tab.press("c")
  box = tab.bounding_box(door("Workshop"))
  expect box.y < free.y < box.y + box.height
  hand.press_twice(free, 150ms)
  expect drawn(tab) == moon_drawn and verdict(tab) == "Ready. Par is 4."
}

// Ways to press a thing twice when only once was meant.
type Slip = double_click | double_tap | held_enter

// What the page shows and has saved, and where the next key would go.
fn state_of(tab: BrowserTab) -> List<Text?> {
  tab.texts(css(".brief, .score, .notice, dialog h2, :focus")).map(it => some(it))
    + ["draft", "runs", "chambers", "muted"].map(key => tab.stored(:local, key))
}

// The first press goes somewhere, and the second changes nothing.
fn Hand.go_by(self, slip: Slip, target: Str) {
  wait(1s)
  @tab.focus(target)
  (before, at) = (state_of(@tab), @part_of(target))
  match slip {
    :double_click => @tab.click(target)
    :double_tap => @tab.tap(target)
    :held_enter => @tab.key_down("enter")
  }

  wait(500ms)
  arrived = state_of(@tab)
  if slip == :held_enter {
    @tab.key_repeat("enter")
    @tab.key_up("enter")
  } else {
    @press(at)
  }

  expect arrived != before and state_of(@tab) == arrived
  wait(1s)
}

test "every way to a floor or the workshop does the same when it's pressed twice as once" {
  set_time_limit(240s)
  slip = each(Slip.double_click, :double_tap, :held_enter)
  hand = open_hand(slip == :double_tap)
  tab = hand.tab
  walk(tab, "eeww")
  hand.go_by(slip, "Play again")
  walk(tab, "eeww")
  hand.go_by(slip, "Next chamber")

  // A dialog gives the focus back to this button as it closes.
  walk(tab, "ss")
  for way in ["Close", door("Today's floor"), door("1. The First Step"), door("Workshop")] {
    tab.focus(if tab.is_enabled("Undo") { "Undo" } else { "Hint" })
    tab.press("c")
    hand.go_by(slip, way)
  }

  // This leaves the cursor on a free tile, with the tool for a post.
  tab.click("Copy chamber")
  press_keys(tab, "down down o z")
  hand.go_by(slip, "Try it")
  hand.go_by(slip, css(".tools .back"))
  hand.go_by(slip, "Try it")
  walk(tab, "eeww")
  hand.go_by(slip, css(".victory .primary"))
  hand.go_by(slip, "Save and play")
  open_workshop(tab)
  hand.go_by(slip, "Back to The First Step")
  tab.press("c")
  hand.go_by(slip, css(".my-chambers .door"))
}

test "a double click outside a dialog closes it, and takes no step" {
  hand = open_hand(false)
  hand.tab.resize(1280, 1080)
  wait(1s)
  west = hand.on_canvas(pixel_of(hand.tab, Tilt {}, Place { east: -2.3, north: -2.0 }))
  hand.tab.press("?")
  hand.press_twice(west, 150ms)
  expect hand.tab.count(css("dialog[open]")) == 0 and steps_taken(hand.tab) == "0"
}

test "the floor still answers after a trial has ended under a finger" {
  set_time_limit(120s)
  hand = open_hand(true)
  tab = hand.tab
  open_workshop(tab)
  tab.tap("Copy chamber")
  try_draft(tab)
  tab.finger_down(css("#floor"), 180.0, 150.0)
  tab.press("b")
  tab.finger_up()
  expect drawn(tab) == moon_drawn
  tab.tap("Back to The First Step")
  expect steps_taken(tab) == "0"
  wait(1s)
  swipe_east(tab)
  expect steps_taken(tab) == "1"
  wait(2s)
  hand.press(hand.on_canvas(pixel_of(tab, Tilt {}, Place { east: 2.0 })))
  expect steps_taken(tab) == "2"
}

// Ways to leave a floor or the draft without a finger.
type Exit = list | other_chamber | link | workshop | trial | trial_and_back | end_of_trial

test "however a floor is left under a finger, that touch does nothing, and the next one works" {
  set_time_limit(240s)
  is_swipe = each(false, true)
  hand = open_hand(true)
  tab = hand.tab
  open_workshop(tab)
  tab.tap("Copy chamber")
  tab.tap("Post")
  for exit in Exit.all {
    open_workshop(tab)
    if exit is :end_of_trial { try_draft(tab) }
    if exit is :list | :other_chamber | :link | :workshop { choose(tab, "1. The First Step") }
    wait(2s)

    // This is a free tile, on any of the floors, and is under a chamber in the list.
    tab.finger_down(css("#floor, #draft"), 180.0, 200.0)
    match exit {
      :list => tab.press("c")
      :other_chamber => press_keys(tab, "c tab enter")
      :link => tab.visit(address_of("Post", posted_floor()))
      :workshop => press_keys(tab, "c shift+tab enter")
      :trial => tab.press("t")
      :trial_and_back => press_keys(tab, "t b")
      :end_of_trial => tab.press("b")
    }

    wait(100ms)
    arrived = state_of(tab)
    if is_swipe and exit is not :list { tab.finger_move(css("#floor, #draft"), 110.0, 200.0) }
    tab.finger_up()
    expect state_of(tab) == arrived
    tab.press("escape")
    choose(tab, "1. The First Step")
    wait(1s)
    swipe_east(tab)
    expect steps_taken(tab) == "1"
    tab.press("z")
  }
}
