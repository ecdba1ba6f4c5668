// Links to built chambers. The chamber comes after the `#`, so no server needs to see it.
import browser
import router
import ./messages
import ./progress
import ./rules/built { Built }
import ./rules/link { Design }
import ./travel

pub fn link_to(design: Design) -> Text { "{window.origin}/#{link.write(design)}" }

// Anyone can alter a link, so its chamber is judged like a draft.
pub fn open_link() {
  design = link.read(router.fragment())

  // Otherwise a reload would bring the chamber back, after it had been left or deleted.
  router.replace(router.with_current_query("/"))
  if design is some(sent) and Built.of(sent.layout) is some(chamber) {
    messages.dismiss(:bad_link)
    progress.note_received(chamber, sent.name)
    travel.go_to(chamber.chamber())
  } else {
    messages.show(:bad_link)
  }
}
