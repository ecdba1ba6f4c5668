// Remembers which chamber the player is in, and so decides where the page opens.
import locale
import storage
import ./progress
import ./rules/built
import ./rules/daily
import ./rules/temple { Chamber, chambers }

// The key of the chamber that this tab is in. A new tab goes by the last that any tab entered.
live tab_place = storage.slot("place", "", area: :session, shows_notice: false)
live last_place = storage.slot("place", "", shows_notice: false)
live place = @tab_place.found else @last_place.value

pub live is_unsaved = @last_place.has_failed

// A day's floor is only returned to on its own date, and a built chamber once it's judged again.
pub fn first_chamber() -> Chamber {
  if built.from_key(@place) is some((layout, _)) {
    return progress.my_chambers.open(layout) else progress.records.resume()
  }

  today = locale.local_date(Clock.now()) else return progress.records.resume()
  if @place == daily.key_on(today) { daily.chamber_on(today) } else { progress.records.resume() }
}

// The page has just opened in this chamber.
pub fn note_arrival(key: Str) {
  // If a built chamber couldn't be returned to because it's damaged, this drops it.
  if key != @place and built.from_key(@place) is some((layout, _)) {
    _ = progress.open_built(layout)
  }

  @tab_place.set(key)
}

pub fn note_entry(key: Str) {
  @tab_place.set(key)
  @last_place.set(key)
  if chambers.any(it => it.key == key) { progress.note_temple_entry(key) }
}
