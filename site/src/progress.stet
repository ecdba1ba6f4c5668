// Keeps the player's records in the browser.
import storage
import ./rules/records { Records }

live slot = storage.slot("records", Records {})

pub live records = @slot.value

pub fn note_entry(name: Str) { @slot.change(it => it.last_entered = name) }

pub fn note_finish(name: Str, steps: Int) { @slot.change(it => it.add(name, steps)) }
