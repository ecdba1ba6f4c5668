// The runs that are under way. Only their steps are kept, so what comes back is always a real run.
import json { Json }
import time { Date }
import ./daily
import ./grid { Heading }
import ./run { Run }
import ./saves { merged_map }
import ./temple { Chamber }
import ./way { is_under_way }

// It knows a chamber by its name.
pub type Shelf { ways: Map<Text, List<Heading>> = Map() }
pub Shelf is Json

pub fn Shelf.new() -> Shelf { Shelf {} }

pub fn Shelf.has(self, name: Str) -> Bool { @ways.has(name) }

// A run that's over, or hasn't begun, leaves nothing there.
pub fn Shelf.put(edit self, run: Run) {
  spec name = run.chamber.name
  claim if run.attempt.room.is_solved() or run.attempt.steps == 0 {
    not @ways.has(name)
  } else {
    @ways.get(name) == run.attempt.way.steps
  }

  // The run that comes back is the one that was left, and no other chamber's is touched.
  claim if not run.attempt.room.is_solved() {
    back = @resume(run.chamber).attempt
    back.room == run.attempt.room and back.way.steps == run.attempt.way.steps
  }

  claim every other: Text { other == name or @ways.get(other) == (old @ways).get(other) }

  if run.attempt.room.is_door_open() or run.attempt.steps == 0 {
    @ways.swap_remove(run.chamber.name)
  } else {
    @ways[run.chamber.name] = run.way()
  }
}

// The chamber begins afresh if it has no run, or one that has a blocked step or opens the door.
pub fn Shelf.resume(self, chamber: Chamber) -> Run {
  claim result.chamber == chamber and result.hint is none
  claim if @ways.get(chamber.name) is some(steps) and is_under_way(chamber.start, steps) {
    result.has_only_taken(steps)
  } else {
    result.has_only_taken([])
  }

  steps = @ways.get(chamber.name) else return Run(chamber)
  Run.replay(chamber, steps) else Run(chamber)
}

pub fn Shelf.forget(edit self, name: Str) {
  claim every other: Text {
    @ways.get(other) == if other == name { none } else { (old @ways).get(other) }
  }

  @ways.swap_remove(name)
}

pub fn Shelf.merged(base: Shelf, own: Shelf, newest: Shelf) -> Shelf {
  Shelf { ways: merged_map(base.ways, own.ways, newest.ways) }
}

pub fn Shelf.has_days_before(self, today: Date) -> Bool {
  @ways.any((name, _) => is_day_before(name, today))
}

pub fn Shelf.drop_days_before(edit self, today: Date) {
  claim every name: Text {
    @ways.get(name) == if is_day_before(name, today) { none } else { (old @ways).get(name) }
  }

  @ways.retain((name, _) => not is_day_before(name, today))
}

fn is_day_before(name: Str, today: Date) -> Bool {
  daily.date_of(name) is some(day) and day < today
}

// Each run is saved as a line of JSON by itself, so that no damage to one can spoil another.
data Line { chamber: Text, steps: List<Heading> }
Line is Json { is_saved = true }

pub fn Shelf.to_text(self) -> Text {
  @ways.map((chamber, steps) => json.encode(Line { chamber, steps })).join("\n")
}

// A line that can't be read is dropped.
pub fn Shelf.from_text(text: Str) -> Shelf {
  lines = text.lines().filter_map(line => json.try_decode<Line>(line))
  Shelf { ways: Map.of(lines, line => (line.chamber, line.steps)) }
}
