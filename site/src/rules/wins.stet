// The trials that have opened their doors, and are waiting for their drafts to be saved.
import ./run { Run }

// It has the shortest run for each chamber's key, which for a draft is made from its layout.
pub type Wins { pub readonly runs: Map<Text, Run> = Map() }
  // So nobody is credited with a door that they didn't open, or with another chamber's.
  claim every key, run in @runs { run.chamber.key == key and run.attempt.room.is_solved() }

pub fn Wins.new() -> Wins { Wins {} }

pub fn Wins.steps(self, key: Str) -> Int? { @runs.get(key)?.attempt.steps }

// It has this run, or one of the same chamber that's no longer.
pub spec fn Wins.has_matched(self, run: Run) -> Bool {
  @steps(run.chamber.key) is some(best) and best <= run.attempt.steps
}

pub fn Wins.add(edit self, run: Run) {
  spec key = run.chamber.key
  spec steps = run.attempt.steps
  proved require run.attempt.room.is_solved()
  claim @steps(key) == min(steps, (old self).steps(key) else steps)
  claim @has_matched(run)
  claim every other: Text { other == key or @steps(other) == (old self).steps(other) }

  if @steps(run.chamber.key) is some(best) and best <= run.attempt.steps { return }
  @runs[run.chamber.key] = run
}

// A run is only given out once, so that it can't bring back the best of a deleted chamber.
pub fn Wins.collect(edit self, key: Str) -> Run? {
  claim result?.attempt.steps == (old self).steps(key)
  claim if result is some(run) { run.chamber.key == key and run.attempt.room.is_solved() }
  claim every other: Text {
    @steps(other) == if other == key { none } else { (old self).steps(other) }
  }

  @runs.swap_remove(key)
}
