// Helpers that play the page as a person would.
import test_tabs { BrowserTab, TestColor, css, open_blank_tab, wait }
import ./rules/temple { chambers }
import ./scene/lens { Lens, Pixel, Place, Tilt }

// Few frames and a small window keep the tests quick. The game doesn't depend on their rate.
pub fn open_game(time_zone: Str = "UTC", address: Str = "/", browser: Str = "tab") -> BrowserTab {
  tab = open_blank_tab(browser: browser)
  tab.set_time_zone(time_zone)
  tab.set_frame_rate(2)
  tab.resize(900, 540)
  tab.visit(address)
  tab
}

// A touch screen has larger buttons than a window of the same size.
pub fn open_device(width: Int, height: Int, is_touch: Bool = true) -> BrowserTab {
  tab = open_blank_tab()
  if is_touch { tab.add_touch_screen() }
  tab.set_frame_rate(2)
  tab.resize(width, height)
  tab.visit("/")
  tab
}

// Presses an arrow key for each letter of a route such as "enw", without waiting between them.
pub fn press_arrows(tab: BrowserTab, route: Str) {
  for letter in route.bytes {
    tab.press(match letter {
      'n' => "up"
      'e' => "right"
      's' => "down"
      else => "left"
    })
  }
}

pub fn walk(tab: BrowserTab, route: Str) {
  press_arrows(tab, route)
  wait(3s)
}

// What the canvas says that it shows, after its first sentence.
pub fn scene(tab: BrowserTab) -> Text {
  label = tab.attribute(css("#floor"), "aria-label") else panic("the canvas has no label")
  label.cut_text(". ").1 else panic("the label is too short")
}

// Opens the atlas, and picks a chamber by a label such as "2. Two Slopes".
pub fn choose(tab: BrowserTab, label: Str) {
  tab.click("Chambers")
  tab.click(css(".door b", text: label))
}

// Each chamber that the atlas marks, with its mark. It leaves the atlas closed.
pub fn marked_runs(tab: BrowserTab) -> List<Text> {
  tab.press("c")
  (labels, marks) = (tab.texts(css(".door:has(.under-way) b")), tab.texts(css(".under-way")))
  tab.press("escape")
  List.filled_by(marks.size, at => "{labels[at]}: {marks[at]}")
}

pub fn steps_taken(tab: BrowserTab) -> Text { tab.texts(css(".score dd"))[0] }

// Where a place on the first chamber's floor is on the canvas.
pub fn pixel_of(tab: BrowserTab, tilt: Tilt, place: Place) -> Pixel {
  box = tab.bounding_box(css("#floor"))
  Lens { width: box.width, height: box.height }.on(chambers[0].start.floor, tilt).pixel(place)
}

pub fn color_at(tab: BrowserTab, tilt: Tilt, place: Place) -> TestColor {
  pixel = pixel_of(tab, tilt, place)
  tab.color_at(css("#floor"), pixel.x, pixel.y)
}
