// What the page has to tell the player. A toast would float over whatever button was under it, so
// these have a place in the layout, and stay there until they're dismissed.
import icons { Icon }
import notices { Notices }

// Stet has a notice for a failed save, but it can't be brought back once it's been dismissed.
pub table Message | text: Str {
  bad_records     | "Some saved records couldn't be used."
  bad_link        | "That link couldn't be used."
  bad_chamber     | "A damaged chamber was dropped."
  failed_save     | "Your changes couldn't be saved on this device."
}

// This one mustn't be missed, so it's read out at once and scrolled into view.
const alert = Message.failed_save

var shown = List<Message>()

pub fn show(message: Message) {
  if not @shown.has(message) { @shown.push(message) }
  if message == alert { scroll_to_alert() }
}

pub fn dismiss(message: Message) { @shown.retain(other => other != message) }

pub fn scroll_to_alert() {
  if @shown.has(alert) { Window.scroll_into_view("alert") }
}

// Stet's own notices come here too. A dialog needs its own, which leaves the id to the page's.
pub view Messages(is_in_dialog: Bool = false) {
  <div class="messages">
    <div aria-live="polite">
      for message in @shown.filter(it => it != alert) key message {
        <Line class="message" message={message}/>
      }
    </div>
    if @shown.has(alert) {
      <div id={if is_in_dialog { none } else { "alert" }}>
        <Line role="alert" message={alert}/>
      </div>
    }
    <Notices/>
    <Notices status/>
  </div>
}

view Line(message: Message, ...div) {
  <div ...>
    <span>{message.text}</span>
    if message == alert {
      <button on.click={dismiss(message)}>"Dismiss"</button>
    } else {
      <button class="ghost icon" aria-label="Dismiss" on.click={dismiss(message)}>
        <Icon name={icons.x}/>
      </button>
    }
  </div>
}
