// Keeps the player's records and runs in the browser.
import locale
import storage
import ./rules/daily
import ./rules/records { Records }
import ./rules/run { Run }
import ./rules/shelf { Shelf, read, write }
import ./rules/temple { Chamber, chambers }

live slot = storage.slot("records", Records())
live runs_slot = storage.slot("runs", Shelf(), from_text: read, to_text: write)

// The name of the chamber that this tab is in. A new tab goes by the last that any tab entered.
live tab_place = storage.slot("place", "", area: :session, shows_notice: false)
live last_place = storage.slot("place", "")

pub live records = @slot.value
pub live shelf = @runs_slot.value

// Call this only when the run has changed, since another tab may have saved a later one.
pub fn note_run(run: Run) { @runs_slot.change(it => it.put(run)) }

// A day's floor is only returned to on its own date.
pub fn first_chamber() -> Chamber {
  today = locale.local_date(Clock.now()) else return @records.resume()
  place = @tab_place.found else @last_place.value
  if place == daily.name_on(today) { daily.chamber_on(today) } else { @records.resume() }
}

// The page has just opened in this chamber.
pub fn note_arrival(name: Str) {
  @tab_place.set(name)
  today = locale.local_date(Clock.now()) else return
  if @shelf.has_days_before(today) { @runs_slot.change(it => it.drop_days_before(today)) }
}

pub fn note_entry(name: Str) {
  @tab_place.set(name)
  @last_place.set(name)
  if chambers.any(it => it.name == name) { @slot.change(it => it.enter(name)) }
}

pub fn note_finish(run: Run) {
  proved require run.attempt.room.is_solved()

  @slot.change(it => it.add(run))
}
