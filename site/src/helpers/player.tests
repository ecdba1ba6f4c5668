// Helpers that play the page, and use its list and its links, as a person would.
import test_tabs { BrowserTab, TestColor, css, open_blank_tab, wait }
import ../rules/layout { Layout }
import ../rules/link
import ../rules/temple { chambers }
import ../scene/lens { Lens, Pixel, Place, Tilt }
import ./floors { design_of }

// Few frames and a small window keep the tests quick. The game doesn't depend on their rate.
pub fn open_game(time_zone: Str = "UTC", address: Str = "/", browser: Str = "tab") -> BrowserTab {
  tab = open_blank_tab(browser: browser)
  tab.set_time_zone(time_zone)
  tab.set_frame_rate(2)
  tab.resize(900, 540)
  tab.visit(address)
  tab
}

// A touch screen has larger buttons than a window of the same size.
pub fn open_device(width: Int, height: Int, is_touch: Bool = true) -> BrowserTab {
  tab = open_blank_tab()
  if is_touch { tab.add_touch_screen() }
  tab.set_frame_rate(2)
  tab.resize(width, height)
  tab.visit("/")
  tab
}

// Presses keys such as "left left m", one after another.
pub fn press_keys(tab: BrowserTab, keys: Str) {
  for key in keys.split(' ') { tab.press(key) }
}

pub fn tab_to(tab: BrowserTab, target: Str) {
  for _ in 0..40 {
    if tab.is_focused(target) { return }
    tab.press("tab")
  }

  panic("the Tab key never gets there")
}

// Presses an arrow key for each letter of a route such as "enw", without waiting between them.
pub fn press_arrows(tab: BrowserTab, route: Str) {
  for letter in route.bytes {
    tab.press(match letter {
      'n' => "up"
      'e' => "right"
      's' => "down"
      else => "left"
    })
  }
}

// Waits until the camera, the floor and the stones have come to rest.
pub fn settle() { wait(3s) }

pub fn walk(tab: BrowserTab, route: Str) {
  press_arrows(tab, route)
  settle()
}

pub fn swipe_east(tab: BrowserTab) {
  tab.finger_down(css("#floor"), 100.0, 150.0)
  tab.finger_move(css("#floor"), 180.0, 150.0)
  tab.finger_up()
}

// What the canvas says that it shows, after its first sentence.
pub fn scene(tab: BrowserTab) -> Text {
  label = tab.attribute(css("#floor"), "aria-label") else panic("the canvas has no label")
  label.cut_text(". ").1 else panic("the label is too short")
}

// Opens the atlas, and picks a chamber by a label such as "2. Two Slopes".
pub fn choose(tab: BrowserTab, label: Str) {
  tab.click("Chambers")
  tab.click(css(".door b", text: label))
}

// Each chamber that the atlas marks, with its mark. It leaves the atlas closed.
pub fn marked_runs(tab: BrowserTab) -> List<Text> {
  tab.press("c")
  (labels, marks) = (tab.texts(css(".door:has(.under-way) b")), tab.texts(css(".under-way")))
  tab.press("escape")
  List.filled_by(marks.size, at => "{labels[at]}: {marks[at]}")
}

pub fn heading(tab: BrowserTab) -> Text {
  [only] = tab.texts(css(".brief h2")) else panic("there isn't just one heading")
  only
}

// The steps, the par and any best.
pub fn score(tab: BrowserTab) -> List<Text> { tab.texts(css(".score dd")) }

pub fn steps_taken(tab: BrowserTab) -> Text { score(tab)[0] }

// Where a place on the first chamber's floor is on the canvas.
pub fn pixel_of(tab: BrowserTab, tilt: Tilt, place: Place) -> Pixel {
  box = tab.bounding_box(css("#floor"))
  Lens { width: box.width, height: box.height }.on(chambers[0].start.floor, tilt).pixel(place)
}

pub fn color_at(tab: BrowserTab, tilt: Tilt, place: Place) -> TestColor {
  pixel = pixel_of(tab, tilt, place)
  tab.color_at(css("#floor"), pixel.x, pixel.y)
}

pub const odd_name = "<b>Zoë & 月</b> #1?"

pub fn address_of(name: Str, layout: Layout) -> Text { "/#{link.write(design_of(name, layout))}" }

pub fn my_chambers(tab: BrowserTab) -> List<Text> {
  tab.press("c")
  shown = tab.texts(css(".my-chambers .door"))
  tab.press("escape")
  shown
}

// Gives the address of the link that the list shows, and leaves the list closed.
pub fn copy_link(tab: BrowserTab, name: Str) -> Text {
  tab.press("c")
  tab.click("Copy link to {name}")
  shown = tab.value("Link to {name}")
  expect tab.copied() == shown and tab.is_visible("Copied.")
  tab.press("escape")
  "/#{shown.cut_text("/#").1 else panic("it has no chamber")}"
}

// Leaves the list closed.
pub fn delete(tab: BrowserTab, name: Str, answer: Str = "Delete") {
  tab.press("c")
  tab.click("Delete {name}")
  tab.click(css(".confirm-buttons button", text: answer))
  tab.click("Close")
}
