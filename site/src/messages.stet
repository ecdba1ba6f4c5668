// What the page has to tell the player. A toast would float over whatever button was under it, so
// these have a place in the layout, and stay there until they're dismissed.
import icons { Icon }
import notices { Notices }

pub table Message | text: Str {
  bad_records     | "Some saved records couldn't be used."
  bad_link        | "That link couldn't be used."
  bad_chamber     | "A damaged chamber was dropped."
}

var shown = List<Message>()

pub fn show(message: Message) {
  if not @shown.has(message) { @shown.push(message) }
}

pub fn dismiss(message: Message) { @shown.retain(other => other != message) }

// Stet's own notices, such as that saving has failed, come here too. A dialog needs its own.
pub view Messages() {
  <div class="messages">
    <div aria-live="polite">
      for message in @shown key message {
        <div class="message">
          <span>{message.text}</span>
          <button class="ghost icon" aria-label="Dismiss" on.click={dismiss(message)}>
            <Icon name={icons.x}/>
          </button>
        </div>
      }
    </div>
    <Notices/>
    <Notices status/>
  </div>
}
