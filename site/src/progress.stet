// Keeps the player's records in the browser.
import storage
import ./rules/records { Records }
import ./rules/run { Run }

live slot = storage.slot("records", Records())

pub live records = @slot.value

pub fn note_entry(name: Str) { @slot.change(it => it.enter(name)) }

pub fn note_finish(run: Run) {
  proved require run.attempt.room.is_solved()

  @slot.change(it => it.add(run))
}
