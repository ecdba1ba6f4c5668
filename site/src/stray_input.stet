// Ignores a press that was meant for something that has since gone, such as the second half of a
// double click on the list. It listens ahead of every handler, so it covers buttons and floors
// alike.
import browser

// A second click is one that begins this soon after the first, and this near to it.
const echo_time = 600ms
const echo_pixels = 40.0

// `part` is the dialog, card or panel that was clicked.
data Click { part: Element?, x: F64, y: F64 }

var last_click: Click? = none

// Where Enter went down, since it repeats while it's held.
var entered_part: Element? = none

// Whether the latest press of a finger or the mouse mustn't count as a click.
pub var is_stray = false
var is_down = false

pub fn listen() {
  window.on_pointerdown(event => press(event), capture: true)
  window.on_pointerup(_ => @is_down = false, capture: true)
  window.on_pointercancel(_ => @is_down = false, capture: true)

  // This would move the focus, or open a menu.
  window.on_mousedown(event => if @is_stray { swallow(event) }, capture: true)
  window.on_click(event => click(event), capture: true)
  window.on_keydown(event => if event.key == "Enter" { enter(event) }, capture: true)
}

fn press(event: MouseEvent) { (@is_down, @is_stray) = (true, is_echo(event)) }

// A browser gives a tap to whatever is under the finger when it lifts, even if that's new.
pub fn drop_press() {
  if @is_down { @is_stray = true }
}

fn is_echo(event: MouseEvent) -> Bool {
  first = @last_click else return false
  has_gone(first.part) and (event.client_x - first.x).hypot(event.client_y - first.y) <= echo_pixels
}

fn click(event: MouseEvent) {
  // A key's click has no count.
  if event.detail == 0 { return }
  if replace(edit @is_stray, false) { return swallow(event) }
  await_echo(Click { part: part_of(event), x: event.client_x, y: event.client_y })
}

action await_echo(first: Click) {
  restart if running

  @last_click = first

  // The time counts from when the click has been handled, since judging a chamber can use it all.
  await sleep(1ms)
  await sleep(echo_time)
  @last_click = none
}

fn enter(event: KeyboardEvent) {
  if not event.repeat {
    @entered_part = part_of(event)
  } else if has_gone(@entered_part) {
    swallow(event)
  }
}

fn part_of(event: Event) -> Element? {
  (try (try event.target).as<Element>()).closest("dialog, section")
}

fn has_gone(part: Element?) -> Bool { part is some(it) and not it.is_connected }

fn swallow(event: Event) {
  event.prevent_default()
  event.stop_propagation()
}
