// What's remembered between visits.
import json { Json }
import ./built
import ./daily
import ./run { Run }
import ./score
import ./temple { Chamber, chambers }

// Both fields know a chamber by its key. `best` has the fewest steps that have opened each door.
pub type Records { pub readonly best: Map<Text, Int> = Map(), last_entered: Text = "" }
  claim every method except [add, forget] { identical(@best, old @best) }

pub Records is Json

pub fn Records.new() -> Records { Records {} }

// This takes the whole run, so that a record is always a count of steps that opened that door.
pub fn Records.add(edit self, run: Run) {
  spec key = run.chamber.key
  spec steps = run.attempt.steps
  proved require run.attempt.room.is_solved()
  claim @best.get(key) == min(steps, (old @best).get(key) else steps)

  // No run, however poor, costs the player a record that they already had.
  claim every other, record in old @best { @best.get(other) is some(now) and now <= record }

  // Nor does it improve or invent the record of any other chamber.
  claim every other: Text { other == key or @best.get(other) == (old @best).get(other) }
  claim @last_entered == old @last_entered

  best = @best.get(run.chamber.key) else run.attempt.steps
  @best[run.chamber.key] = min(run.attempt.steps, best)
}

// Only a built chamber's best can be forgotten.
pub fn Records.forget(edit self, key: Str) {
  proved require built.from_key(key) is not none
  claim every other: Text {
    @best.get(other) == if other == key { none } else { (old @best).get(other) }
  }

  claim @last_entered == old @last_entered

  @best.swap_remove(key)
}

pub fn Records.enter(edit self, key: Str) { @last_entered = key }

// Each best that `own` has earned since `base` is added to the newest, if it's lower.
pub fn Records.merged(base: Records, own: Records, newest: Records) -> Records {
  claim every key: Text {
    result.best.get(key)
      == if own.best.get(key) is some(steps) and base.best.get(key) != steps {
        min(steps, newest.best.get(key) else steps)
      } else {
        newest.best.get(key)
      }
  }

  var best = copy newest.best
  for key, steps in own.best {
    if base.best.get(key) != steps { best[key] = min(steps, newest.best.get(key) else steps) }
  }

  latest = if newest.last_entered == base.last_entered { own } else { newest }
  Records { best, last_entered: latest.last_entered }
}

// A chamber that hasn't been finished has none.
pub fn Records.stars(self, chamber: Chamber) -> Int {
  claim result
    == if @best.get(chamber.key) is some(steps) { score.stars(steps, chamber.par) } else { 0 }

  @best.get(chamber.key).map(steps => score.stars(steps, chamber.par)) else 0
}

pub fn Records.total_stars(self) -> Int { chambers.sum(chamber => @stars(chamber)) }

pub fn Records.resume(self) -> Chamber {
  chambers.first_where(chamber => chamber.key == @last_entered) else chambers[0]
}

// The good records in a saved text. It's none if the text isn't a JSON object.
pub fn Records.from_text(text: Str) -> Records? {
  // Sound text is read by its type, so that stet goes on checking that old records can be read.
  if is_sound(text) and json.try_decode<Records>(text) is some(records) { return records }

  saved = try parse(text)
  Records { best: good_bests(saved.entries), last_entered: saved.last_entered }
}

// Whether `from_text` leaves nothing out.
pub fn is_sound(text: Str) -> Bool {
  parse(text) is some(saved) and saved.are_bests_listed and saved.entries.all(it => it.is_good())
}

// Records as they were found, before they're believed.
data Saved { entries: List<Entry>, are_bests_listed: Bool, last_entered: Text }

// `steps` is none if it isn't a whole number.
data Entry { key: Text, steps: Int? }

// Each best is read by itself, so that no value of one can spoil another.
fn parse(text: Str) -> Saved? {
  lenient = json.Options { allow_duplicates: true, keep_deeper_raw: true }
  doc = json.parse_with(text, lenient) catch _ { return none }
  if doc.root().as_object() is none { return none }

  var entries = List<Entry>()
  if doc.at("best").as_object() is some(members) {
    for member in members {
      entries.push(Entry { key: member.name, steps: whole(member.value) })
    }
  }

  Saved {
    entries,
    are_bests_listed: doc.at("best").value() is :object(_) | :missing | :null,
    last_entered: doc.at("last_entered").as_text() else "",
  }
}

// This takes 8.0 and 8e0 too.
fn whole(value: json.Node) -> Int? {
  value.decimal(0, Int.max_value(), 0) catch _ { return none }
}

fn Entry.is_good(self) -> Bool { @steps is some(steps) and steps >= least_best(@key) }

// Building a day's floor just to learn its par would be slow, so the least of any day's will do.
fn least_best(key: Str) -> Int {
  if chambers.first_where(it => it.key == key) is some(chamber) { return chamber.par }
  if built.from_key(key) is some((_, par)) { return par }
  if daily.date_of(key) is none { 0 } else { daily.least_par }
}

fn good_bests(entries: [Entry]) -> Map<Text, Int> {
  // No entry, however bad, costs the player a good one.
  claim every entry in entries {
    if entry.is_good() and entry.steps is some(steps) {
      result.get(entry.key) is some(best) and best <= steps
    }
  }

  // Nothing is believed that wasn't saved, or that nobody could have done.
  claim every key, best in result {
    best >= least_best(key) and any entry in entries { entry.key == key and entry.steps == best }
  }

  var bests = Map<Text, Int>()
  for entry in entries {
    if entry.is_good() and entry.steps is some(steps) {
      bests[entry.key] = min(steps, bests.get(entry.key) else steps)
    }
  }

  bests
}
