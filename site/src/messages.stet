// What the page has to tell the player. A toast would float over whatever button was under it, so
// these have a place in the layout, and stay there until they're dismissed.
import icons { Icon }
import notices { Notices }

pub table Message | text: Str {
  bad_records     | "Some saved records couldn't be used."
  bad_link        | "That link couldn't be used."
  bad_chamber     | "A damaged chamber was dropped."
}

var shown = List<Message>()

pub fn show(message: Message) {
  if not @shown.has(message) { @shown.push(message) }
}

pub fn dismiss(message: Message) { @shown.retain(other => other != message) }

// Stet has a notice for a failed save, but it can't be brought back once it's been dismissed.
var tells_of_failed_save = false

pub fn show_failed_save() {
  @tells_of_failed_save = true
  scroll_to_failed_save()
}

pub fn scroll_to_failed_save() {
  if @tells_of_failed_save { Window.scroll_into_view("failed-save") }
}

pub fn dismiss_failed_save() { @tells_of_failed_save = false }

// Stet's own notices come here too. A dialog needs its own, which leaves the id to the page's.
pub view Messages(is_in_dialog: Bool = false) {
  <div class="messages">
    <div aria-live="polite">
      for message in @shown key message {
        <div class="message">
          <span>{message.text}</span>
          <button class="ghost icon" aria-label="Dismiss" on.click={dismiss(message)}>
            <Icon name={icons.x}/>
          </button>
        </div>
      }
    </div>
    if @tells_of_failed_save {
      <div id={if is_in_dialog { none } else { "failed-save" }}>
        <div role="alert">
          <span>"Your changes couldn't be saved on this device."</span>
          <button on.click={dismiss_failed_save()}>"Dismiss"</button>
        </div>
      </div>
    }
    <Notices/>
    <Notices status/>
  </div>
}
