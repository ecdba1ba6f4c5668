// A visit to one chamber: the steps that have been taken, those that can be taken back, and any
// hint. Coming back to a chamber makes a new Run, by taking the same steps again.
import ./grid { Heading }
import ./hint { Hint }
import ./room { Room }
import ./solver
import ./step
import ./temple { Chamber }
import ./way { Way, is_lost, is_under_way, reached }

// Past this many, the oldest step can no longer be taken back.
const most_undos = 1000

// `way` has the steps that were really taken. In the run's log, they're the ones just before `end`.
pub data Attempt { room: Room, steps: Int, end: Int, way: ProofOnly<Way> }

// The count is of steps that lead from the start to this very room.
pub spec fn Attempt.is_from(self, start: Room) -> Bool {
  @steps == @way.steps.size
    and reached(start, @way.steps) == @room
    and (@steps == 0 or is_under_way(start, @way.steps[..@steps - 1]))
}

spec fn Attempt.is_in(self, log: [Heading]) -> Bool {
  0 <= @steps <= @end <= log.size and log[@end - @steps..@end] == @way.steps
}

fn Attempt.new(start: Room, end: Int) -> Attempt {
  Attempt { room: start, steps: 0, end, way: proof_only(Way { steps: [] }) }
}

pub type Run {
  pub readonly chamber: Chamber,
  pub readonly attempt: Attempt,
  // What Undo brings back, with the latest last.
  history: List<Attempt>,
  // Every step that hasn't been taken back, even from before a restart. The attempts share it, so
  // that a long run isn't copied a thousand times.
  log: List<Heading>,
  pub readonly hint: Hint?,
}
  claim @attempt.is_from(@chamber.start)
  claim every earlier in @history { earlier.is_from(@chamber.start) }
  claim @attempt.is_in(@log) and @attempt.end == @log.size
  claim every earlier in @history { earlier.is_in(@log) }
  claim every later in 0..@history.size {
    every earlier in 0..later { @history[earlier].end <= @history[later].end }
  }
  claim if @hint is some(it) { it.is_true_of(@attempt.room) }
  claim every method { @chamber == old @chamber }

pub fn Run.new(take chamber: Chamber) -> Run {
  claim result.chamber == chamber and result.attempt.steps == 0
  claim result.history.is_empty() and result.hint is none

  Run { attempt: Attempt(chamber.start, 0), chamber, history: [], log: [], hint: none }
}

// The run that these steps make. It's none if one of them is blocked, or opens the door.
pub fn Run.replay(chamber: Chamber, steps: [Heading]) -> Run? {
  claim (result is not none) == is_under_way(chamber.start, steps)
  claim if result is some(run) {
    run.chamber == chamber and run.has_only_taken(steps) and run.hint is none
  }

  var run = Run(chamber)
  if run.attempt.room.is_door_open() { return none }
  for at, heading in steps {
    invariant run.chamber == chamber and run.has_only_taken(steps[..at]) and run.hint is none
    invariant is_under_way(chamber.start, steps[..at])

    if run.take_step(heading).is_empty() or run.attempt.room.is_door_open() { return none }
  }

  run
}

// These are its steps, and Undo takes them back one at a time, up to 1,000 of them.
pub spec fn Run.has_only_taken(self, steps: [Heading]) -> Bool {
  @attempt.way.steps == steps
    and @history.size == min(steps.size, 1000)
    and every index, earlier in @history {
      earlier.way.steps == steps[..steps.size - @history.size + index]
    }
}

// The steps from the chamber's start to the room that's being played.
pub fn Run.way(self) -> [Heading] {
  claim result == @attempt.way.steps

  @log[@log.size - @attempt.steps..]
}

pub fn Run.can_undo(self) -> Bool { not @history.is_empty() }

// Returns the moments to show. There are none if the step is blocked, or the door is already open.
pub fn Run.take_step(edit self, heading: Heading) -> List<Room> {
  spec was = old @attempt
  claim result == if was.room.is_solved() { [] } else { step.play(was.room, heading) }
  claim if result.last() is some(last) {
    @attempt.room == last
      and @attempt.way.steps == was.way.steps + [heading]
      and remembers(old self, self)
  } else {
    identical(self, old self)
  }

  if @attempt.room.is_door_open() { return [] }
  moments = step.play(@attempt.room, heading)
  room = moments.last() else return []
  spec way = Way { steps: was.way.steps + [heading] }
  @hint = @hint?.after(heading)
  remember(edit @history, @attempt)
  @log.push(heading)
  @attempt = Attempt { room, steps: @attempt.steps + 1, end: @log.size, way: proof_only(way) }
  moments
}

// Returns false if there's nothing to take back.
pub fn Run.undo(edit self) -> ignorable Bool {
  claim result == not (old @history).is_empty()
  claim if result {
    identical(@history + [@attempt], old @history)
  } else {
    identical(self, old self)
  }

  @attempt = @history.pop() else return false
  @log.truncate(@attempt.end)
  @hint = none
  true
}

// Returns false if it's already at the start. This can be undone too, in case it was a slip.
pub fn Run.restart(edit self) -> ignorable Bool {
  claim @attempt.steps == 0 and @attempt.room == @chamber.start
  claim result == (old @attempt.steps > 0)
  claim if result { remembers(old self, self) } else { identical(self, old self) }

  if @attempt.steps == 0 { return false }
  remember(edit @history, @attempt)
  @attempt = Attempt(@chamber.start, @log.size)
  @hint = none
  true
}

// Undoes steps until the door can be opened again. If the history doesn't reach that far, it goes
// to the chamber's start, from which the door can always be opened.
pub fn Run.rewind(edit self) {
  claim @attempt.steps == 0 or (has_gone_back(old self, self) and not is_lost(@attempt.room))
  claim if not is_lost(old @attempt.room) { identical(self, old self) }

  while solver.solve(@attempt.room) is none {
    invariant has_gone_back(old self, self) and @chamber == old @chamber

    if not @can_undo() {
      @restart()
      return
    }

    @undo_through_slide()
  }
}

// A step that moved no stone can be walked back, so it's never the one that lost the chamber.
fn Run.undo_through_slide(edit self) {
  claim has_gone_back(old self, self)

  stones = copy @attempt.room.stones
  while @can_undo() and @attempt.room.stones == stones { @undo() }
}

// Returns false if the door is already open.
pub fn Run.ask_for_hint(edit self) -> ignorable Bool {
  claim result == not @attempt.room.is_solved()
  claim if result { @hint is not none }
  claim identical(self, Run { ..old self, hint: @hint })

  if @attempt.room.is_door_open() { return false }
  @hint = hint.for_room(@attempt.room)
  true
}

fn remember(edit history: List<Attempt>, attempt: Attempt) {
  if history.size >= most_undos { history.remove(0) }
  history.push(attempt)
}

// The earlier run is still being played, or one undo brings it back.
pub spec fn Run.has_kept(self, earlier: Run) -> Bool {
  identical(self, earlier) or remembers(earlier, self)
}

// The attempt is now the latest thing to undo, and only the oldest of 1,000 has been forgotten.
spec fn remembers(before: Run, after: Run) -> Bool {
  kept = if before.history.size < 1000 { before.history[..] } else { before.history[1..] }
  identical(after.history[..], kept + [before.attempt])
}

// It's where some number of undos would leave it.
spec fn has_gone_back(before: Run, after: Run) -> Bool {
  after.history.size <= before.history.size
    and identical(
      after.history + [after.attempt],
      (before.history + [before.attempt])[..after.history.size + 1],
    )
}
