// Keeps the player's records, runs and built chambers in the browser.
import json
import locale
import storage
import ./messages
import ./rules/built { Built }
import ./rules/layout { Layout }
import ./rules/library { Library }
import ./rules/link { Title }
import ./rules/records { Records, is_sound }
import ./rules/run { Run }
import ./rules/saves { Saves }
import ./rules/shelf { Shelf }
import ./rules/temple { Chamber }

live slot = storage.slot("records", Records(), from_text: Records.from_text, shows_notice: false)

live runs_slot = storage.slot(
  "runs",
  Shelf(),
  from_text: Shelf.from_text,
  to_text: Shelf.to_text,
  shows_notice: false,
)

live library_slot = storage.slot(
  "chambers",
  Library(),
  from_text: Library.from_text,
  to_text: Library.to_text,
  shows_notice: false,
)

var has_told = false

pub live records = @slot.value
pub live shelf = @runs_slot.value
pub live my_chambers = @library_slot.value

pub live is_unsaved = @slot.has_failed or @runs_slot.has_failed or @library_slot.has_failed

// What was stored when the last save ended, if it left anything unsaved.
var base: Saves? = none

// Every change to the records, the runs or the chambers goes through here. A slot whose save has
// failed stops hearing other tabs, and once one has saved, only `set` gets it to save again.
fn save(make_changes: fn()) {
  if @base is some(base) {
    if @slot.has_failed { drop_bad_records() }
    own = Saves { library: @my_chambers, records: @records, shelf: @shelf }
    merged = Saves.merged(base, own, stored())
    if @library_slot.has_failed { @library_slot.set(merged.library) }
    if @slot.has_failed { @slot.set(merged.records) }
    if @runs_slot.has_failed { @runs_slot.set(merged.shelf) }
  }

  make_changes()
  @base = if @is_unsaved { stored() } else { none }
}

fn stored() -> Saves {
  Saves {
    library: Library.from_text(Storage.get(:local, "chambers") else ""),
    records: Records.from_text(Storage.get(:local, "records") else "") else Records(),
    shelf: Shelf.from_text(Storage.get(:local, "runs") else ""),
  }
}

// Call this only when the run has changed, since another tab may have saved a later one.
pub fn note_run(run: Run) {
  save(() => if can_save(run) { @runs_slot.change(it => it.put(run)) })
}

// Whether this is a built chamber that the player no longer has.
pub fn is_deleted(name: Str) -> Bool {
  built.named(name) is not none and @my_chambers.title_of(name) is none
}

// A tab that was frozen may not have heard that its chamber, best and run have been deleted.
fn can_save(run: Run) -> Bool {
  if built.named(run.chamber.name) is none { return true }
  @library_slot.read_again()
  if not is_deleted(run.chamber.name) { return true }
  @runs_slot.read_again()
  @slot.read_again()
  false
}

// Drops the bad records and the runs of earlier days, as the page opens.
pub fn tidy_up() {
  drop_bad_records()
  today = locale.local_date(Clock.now()) else return
  if @shelf.has_days_before(today) {
    save(() => @runs_slot.change(it => it.drop_days_before(today)))
  }
}

// The player has entered one of the sixteen.
pub fn note_temple_entry(name: Str) {
  drop_bad_records()
  save(() => @slot.change(it => it.enter(name)))
}

pub fn note_finish(run: Run) {
  proved require run.attempt.room.is_solved()

  save(() => {
    if not can_save(run) { return }
    drop_bad_records()
    @slot.change(it => it.add(run))
  })

  // A built chamber's best is no use without the chamber.
  is_built = built.named(run.chamber.name) is not none
  if @slot.has_failed or (is_built and @library_slot.has_failed) { messages.show_failed_save() }
}

pub fn note_built(chamber: Built, title: Title) {
  save(() => @library_slot.change(it => it.save(chamber, title)))
  if @library_slot.has_failed { messages.show_failed_save() }
}

pub fn note_received(chamber: Built, title: Title) {
  save(() => @library_slot.change(it => it.receive(chamber, title)))
  if @library_slot.has_failed { messages.show_failed_save() }
}

// One of the player's chambers, ready to play. If it turns out to be damaged, it's dropped.
pub fn open_built(layout: Layout) -> Chamber? {
  chamber = @my_chambers.open(layout)
  if chamber is none and @my_chambers.labels.has(layout) {
    save(() => @library_slot.change(it => it.remove(layout)))
    messages.show(:bad_chamber)
  }

  chamber
}

// The chamber goes first, so that no other tab goes on saving a run for it.
pub fn delete(layout: Layout, par: Int) {
  name = built.name_of(layout, par)
  save(() => {
    @library_slot.change(it => it.remove(layout))
    @runs_slot.change(it => it.forget(name))
    drop_bad_records()
    @slot.change(it => it.forget(name))
  })
}

// This comes before any save of the records, which would drop the bad ones without a word. It
// writes past the slot, which sees nothing to save since it never held them.
fn drop_bad_records() {
  text = Storage.get(:local, "records") else return
  if is_sound(text) { return }
  if not @has_told { messages.show(:bad_records) }
  @has_told = true

  // If these fail, the bad records are still ignored, and the next visit tries again.
  _ = Storage.set(:local, "records.unread", text)
  _ = Storage.set(:local, "records", json.encode(Records.from_text(text) else Records()))
}
