// The runs that are under way. Only their steps are kept, so what comes back is always a real run.
import json { Json }
import time { Date }
import ./daily
import ./grid { Heading }
import ./run { Run }
import ./saves { merged_map }
import ./temple { Chamber }
import ./way { is_under_way }

// It knows a chamber by its key.
pub type Shelf { ways: Map<Text, List<Heading>> = Map() }
pub Shelf is Json

pub fn Shelf.new() -> Shelf { Shelf {} }

pub fn Shelf.has(self, key: Str) -> Bool { @ways.has(key) }

// A run that's over, or hasn't begun, leaves nothing there.
pub fn Shelf.put(edit self, run: Run) {
  spec key = run.chamber.key
  claim if run.attempt.room.is_solved() or run.attempt.steps == 0 {
    not @ways.has(key)
  } else {
    @ways.get(key) == run.attempt.way.steps
  }

  // The run that comes back is the one that was left, and no other chamber's is touched.
  claim if not run.attempt.room.is_solved() {
    back = @resume(run.chamber).attempt
    back.room == run.attempt.room and back.way.steps == run.attempt.way.steps
  }

  claim every other: Text { other == key or @ways.get(other) == (old @ways).get(other) }

  if run.attempt.room.is_door_open() or run.attempt.steps == 0 {
    @ways.swap_remove(run.chamber.key)
  } else {
    @ways[run.chamber.key] = run.way()
  }
}

// The chamber begins afresh if it has no run, or one that has a blocked step or opens the door.
pub fn Shelf.resume(self, chamber: Chamber) -> Run {
  claim result.chamber == chamber and result.hint is none
  claim if @ways.get(chamber.key) is some(steps) and is_under_way(chamber.start, steps) {
    result.has_only_taken(steps)
  } else {
    result.has_only_taken([])
  }

  steps = @ways.get(chamber.key) else return Run(chamber)
  Run.replay(chamber, steps) else Run(chamber)
}

pub fn Shelf.forget(edit self, key: Str) {
  claim every other: Text {
    @ways.get(other) == if other == key { none } else { (old @ways).get(other) }
  }

  @ways.swap_remove(key)
}

pub fn Shelf.merged(base: Shelf, own: Shelf, newest: Shelf) -> Shelf {
  Shelf { ways: merged_map(base.ways, own.ways, newest.ways) }
}

pub fn Shelf.has_days_before(self, today: Date) -> Bool {
  @ways.any((key, _) => is_day_before(key, today))
}

pub fn Shelf.drop_days_before(edit self, today: Date) {
  claim every key: Text {
    @ways.get(key) == if is_day_before(key, today) { none } else { (old @ways).get(key) }
  }

  @ways.retain((key, _) => not is_day_before(key, today))
}

fn is_day_before(key: Str, today: Date) -> Bool { daily.date_of(key) is some(day) and day < today }

// Each run is saved as a line of JSON by itself, so that no damage to one can spoil another.
data Line { chamber: Text, steps: List<Heading> }
Line is Json { is_saved = true }

pub fn Shelf.to_text(self) -> Text {
  @ways.map((chamber, steps) => json.encode(Line { chamber, steps })).join("\n")
}

// A line that can't be read is dropped.
pub fn Shelf.from_text(text: Str) -> Shelf {
  lines = text.lines().filter_map(line => json.try_decode<Line>(line))
  Shelf { ways: Map.of(lines, line => (line.chamber, line.steps)) }
}
