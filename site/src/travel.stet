// Going between the chambers and the workshop, and what the page does on getting somewhere.
import storage
import ./commands
import ./edit_input
import ./game
import ./messages
import ./play_input
import ./rules/temple { Chamber }
import ./stray_input

// A trial only hides the workshop, so a reload comes back to it.
live workshop_slot = storage.slot("workshop", false, area: :session, shows_notice: false)
pub live is_in_workshop = @workshop_slot.value and not game.is_trial

// It works from a trial, the workshop or a dialog, and leaves them all.
pub fn go_to(chamber: Chamber) {
  game.enter(chamber)
  leave_workshop()
  commands.close()
}

pub fn go_to_workshop() {
  game.end_trial()
  @workshop_slot.set(true)
  commands.close()
}

pub fn leave_workshop() { @workshop_slot.set(false) }

// This changes whenever the player goes to another floor, or to the workshop.
live whereabouts = (@is_in_workshop, game.is_trial, game.chamber.key)

// On a phone, the page may have been scrolled down to the draft's settings or to the ledger.
task show_the_floor {
  restart on @whereabouts

  Window.scroll("html", 0, 0)
  messages.scroll_to_alert()
}

// A touch or a click that's under way was meant for what has just been left or covered.
task drop_presses {
  restart on @whereabouts, commands.sheet

  play_input.drop_press()
  edit_input.drop_press()
  stray_input.drop_press()
}
