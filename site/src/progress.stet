// Keeps the player's built chambers, records and runs in the browser. Nothing is lost without a
// word, because:
// - Every change is made inside `save`, which first tries again whatever failed before.
// - Every write of the records is made inside `write_records`, which first sets bad ones aside.
// - A chamber or a best that still can't be saved is counted, and failed_save.stet says so.
import json
import locale
import storage
import ./messages
import ./rules/built { Built }
import ./rules/layout { Layout }
import ./rules/library { Library }
import ./rules/link { Name }
import ./rules/records { Records, is_sound }
import ./rules/run { Run }
import ./rules/saves { Saves }
import ./rules/shelf { Shelf }
import ./rules/temple { Chamber }

// The three items of the browser's storage. Stet only checks that old saves can be read if a slot
// is given a plain constant, so these can't be bundled with their readers.
const library_item = "chambers"
const records_item = "records"
const shelf_item = "runs"

// A slot has this tab's value, which is ahead of its item's while `has_failed`.
live library_slot = storage.slot(
  library_item,
  Library(),
  from_text: Library.from_text,
  to_text: Library.to_text,
  shows_notice: false,
)

live records_slot =
  storage.slot(records_item, Records(), from_text: Records.from_text, shows_notice: false)

live shelf_slot = storage.slot(
  shelf_item,
  Shelf(),
  from_text: Shelf.from_text,
  to_text: Shelf.to_text,
  shows_notice: false,
)

// What a reload would find.
fn stored() -> Saves {
  Saves {
    library: Library.from_text(text_of(library_item)),
    records: Records.from_text(text_of(records_item)) else Records(),
    shelf: Shelf.from_text(text_of(shelf_item)),
  }
}

fn text_of(item: Str) -> Text { Storage.get(:local, item) else "" }

pub live my_chambers = @library_slot.value
pub live records = @records_slot.value
pub live shelf = @shelf_slot.value
pub live is_unsaved = @library_slot.has_failed or @records_slot.has_failed or @shelf_slot.has_failed

// How many times a chamber or a best couldn't be saved.
pub var loss_count = 0

// What was stored when the last save ended, if it left anything unsaved.
var stored_at_failure: Saves? = none

var has_told_of_bad_records = false

fn save(make_changes: fn()) {
  if @stored_at_failure is some(earlier) { catch_up(earlier) }
  make_changes()
  @stored_at_failure = if @is_unsaved { stored() } else { none }
}

// Saves what failed, together with what other tabs have stored since. A slot whose save has failed
// stops hearing other tabs, and once one has saved, only `set` gets it to save again.
fn catch_up(earlier: Saves) {
  own = Saves { library: @my_chambers, records: @records, shelf: @shelf }
  merged = Saves.merged(earlier, own, stored())
  if @library_slot.has_failed { @library_slot.set(merged.library) }
  if @records_slot.has_failed { write_records(() => @records_slot.set(merged.records)) }
  if @shelf_slot.has_failed { @shelf_slot.set(merged.shelf) }
}

// The slot never holds a bad record, so its write would drop any without a word.
fn write_records(write: fn()) {
  set_bad_records_aside()
  write()
}

// This writes past the slot, which would see nothing to save.
fn set_bad_records_aside() {
  text = Storage.get(:local, records_item) else return
  if is_sound(text) { return }
  if not @has_told_of_bad_records { messages.show(:bad_records) }
  @has_told_of_bad_records = true

  // If these fail, the bad records are still ignored, and the next visit tries again.
  _ = Storage.set(:local, "{records_item}.unread", text)
  _ = Storage.set(:local, records_item, json.encode(Records.from_text(text) else Records()))
}

// Drops the bad records and the runs of earlier days, as the page opens.
pub fn tidy_up() {
  set_bad_records_aside()
  today = locale.local_date(Clock.now()) else return
  if @shelf.has_days_before(today) {
    save(() => @shelf_slot.change(it => it.drop_days_before(today)))
  }
}

// The player has entered one of the sixteen.
pub fn note_temple_entry(key: Str) {
  save(() => write_records(() => @records_slot.change(it => it.enter(key))))
}

// Call this only when the run has changed, since another tab may have saved a later one.
pub fn note_run(run: Run) {
  save_unless_deleted(run.chamber.key, () => @shelf_slot.change(it => it.put(run)))
}

pub fn note_finish(run: Run) {
  proved require run.attempt.room.is_solved()

  save_unless_deleted(
    run.chamber.key,
    () => write_records(() => @records_slot.change(it => it.add(run))),
  )

  // A built chamber's best is no use without the chamber.
  is_built = built.from_key(run.chamber.key) is not none
  if @records_slot.has_failed or (is_built and @library_slot.has_failed) { @loss_count += 1 }
}

// A tab that was frozen may not have heard that its chamber, best and run have been deleted. So
// this reads the chambers again, and if this one has gone, it reads the rest and changes nothing.
fn save_unless_deleted(key: Str, make_changes: fn()) {
  save(() => {
    if built.from_key(key) is none { return make_changes() }
    @library_slot.read_again()
    if not is_deleted(key) { return make_changes() }
    @shelf_slot.read_again()
    @records_slot.read_again()
  })
}

// Whether this is a built chamber that the player no longer has.
pub fn is_deleted(key: Str) -> Bool {
  built.from_key(key) is not none and @my_chambers.label_at(key) is none
}

pub fn note_built(chamber: Built, name: Name) { add_chamber(it => it.save(chamber, name)) }

pub fn note_received(chamber: Built, name: Name) { add_chamber(it => it.receive(chamber, name)) }

fn add_chamber(add: pure fn(edit Library)) {
  save(() => @library_slot.change(add))
  if @library_slot.has_failed { @loss_count += 1 }
}

// One of the player's chambers, ready to play. If it turns out to be damaged, it's dropped.
pub fn open_built(layout: Layout) -> Chamber? {
  chamber = @my_chambers.open(layout)
  if chamber is none and @my_chambers.labels.has(layout) {
    save(() => @library_slot.change(it => it.remove(layout)))
    messages.show(:bad_chamber)
  }

  chamber
}

// The chamber goes first, so that no other tab goes on saving a run for it.
pub fn delete(layout: Layout, par: Int) {
  key = built.key_of(layout, par)
  save(() => {
    @library_slot.change(it => it.remove(layout))
    @shelf_slot.change(it => it.forget(key))
    write_records(() => @records_slot.change(it => it.forget(key)))
  })
}
