// Keeps the player's records and runs in the browser.
import storage
import ./rules/records { Records }
import ./rules/run { Run }
import ./rules/shelf { Shelf, read, write }

live slot = storage.slot("records", Records())
live runs_slot = storage.slot("runs", Shelf(), from_text: read, to_text: write)

pub live records = @slot.value
pub live shelf = @runs_slot.value

// Call this only when the run has changed, since another tab may have saved a later one.
pub fn note_run(run: Run) { @runs_slot.change(it => it.put(run)) }

pub fn note_entry(name: Str) { @slot.change(it => it.enter(name)) }

pub fn note_finish(run: Run) {
  proved require run.attempt.room.is_solved()

  @slot.change(it => it.add(run))
}
