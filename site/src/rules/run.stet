// A visit to one chamber: the steps that have been taken, those that can be taken back, and any
// hint. Entering another chamber makes a new Run, so nothing is left over from the last.
import ./grid { Heading }
import ./hint { Hint }
import ./room { Room }
import ./solver
import ./step
import ./temple { Chamber }
import ./way { Way, is_lost, reached }

// Past this many, the oldest step can no longer be taken back.
const most_undos = 1000

// `way` has the steps that were really taken.
pub data Attempt { room: Room, steps: Int, way: ProofOnly<Way> }

// The count is of steps that lead from the start to this very room.
pub spec fn Attempt.is_from(self, start: Room) -> Bool {
  @steps == @way.steps.size and reached(start, @way.steps) == @room
}

fn Attempt.new(start: Room) -> Attempt {
  Attempt { room: start, steps: 0, way: proof_only(Way { steps: [] }) }
}

pub type Run {
  pub readonly chamber: Chamber,
  pub readonly attempt: Attempt,
  // What Undo brings back, with the latest last.
  history: List<Attempt>,
  pub readonly hint: Hint?,
}
  claim @attempt.is_from(@chamber.start)
  claim every earlier in @history { earlier.is_from(@chamber.start) }
  claim if @hint is some(it) { it.is_true_of(@attempt.room) }
  claim every method { @chamber == old @chamber }

pub fn Run.new(take chamber: Chamber) -> Run {
  claim result.chamber == chamber and result.attempt.steps == 0
  claim result.history.is_empty() and result.hint is none

  Run { attempt: Attempt(chamber.start), chamber, history: [], hint: none }
}

pub fn Run.can_undo(self) -> Bool { not @history.is_empty() }

// Returns the moments to show. There are none if the step is blocked, or the door is already open.
pub fn Run.take_step(edit self, heading: Heading) -> List<Room> {
  spec was = old @attempt
  claim result == if was.room.is_solved() { [] } else { step.play(was.room, heading) }
  claim if result.last() is some(last) {
    @attempt.room == last
      and @attempt.way.steps == was.way.steps + [heading]
      and remembers(old self, self)
  } else {
    identical(self, old self)
  }

  if @attempt.room.is_door_open() { return [] }
  moments = step.play(@attempt.room, heading)
  room = moments.last() else return []
  spec way = Way { steps: was.way.steps + [heading] }
  @hint = @hint?.after(heading)
  remember(edit @history, @attempt)
  @attempt = Attempt { room, steps: @attempt.steps + 1, way: proof_only(way) }
  moments
}

// Returns false if there's nothing to take back.
pub fn Run.undo(edit self) -> ignorable Bool {
  claim result == not (old @history).is_empty()
  claim if result {
    identical(@history + [@attempt], old @history)
  } else {
    identical(self, old self)
  }

  @attempt = @history.pop() else return false
  @hint = none
  true
}

// Returns false if it's already at the start. This can be undone too, in case it was a slip.
pub fn Run.restart(edit self) -> ignorable Bool {
  claim @attempt.steps == 0 and @attempt.room == @chamber.start
  claim result == (old @attempt.steps > 0)
  claim if result { remembers(old self, self) } else { identical(self, old self) }

  if @attempt.steps == 0 { return false }
  remember(edit @history, @attempt)
  @attempt = Attempt(@chamber.start)
  @hint = none
  true
}

// Undoes steps until the door can be opened again. If the history doesn't reach that far, it goes
// to the chamber's start, from which the door can always be opened.
pub fn Run.rewind(edit self) {
  claim @attempt.steps == 0 or (has_gone_back(old self, self) and not is_lost(@attempt.room))
  claim if not is_lost(old @attempt.room) { identical(self, old self) }

  while solver.solve(@attempt.room) is none {
    invariant has_gone_back(old self, self) and @chamber == old @chamber

    if not @can_undo() {
      @restart()
      return
    }

    @undo_through_slide()
  }
}

// A step that moved no stone can be walked back, so it's never the one that lost the chamber.
fn Run.undo_through_slide(edit self) {
  claim has_gone_back(old self, self)

  stones = copy @attempt.room.stones
  while @can_undo() and @attempt.room.stones == stones { @undo() }
}

// Returns false if the door is already open.
pub fn Run.ask_for_hint(edit self) -> ignorable Bool {
  claim result == not @attempt.room.is_solved()
  claim if result { @hint is not none }
  claim identical(self, Run { ..old self, hint: @hint })

  if @attempt.room.is_door_open() { return false }
  @hint = hint.for_room(@attempt.room)
  true
}

fn remember(edit history: List<Attempt>, attempt: Attempt) {
  if history.size >= most_undos { history.remove(0) }
  history.push(attempt)
}

// The earlier run is still being played, or one undo brings it back.
pub spec fn Run.has_kept(self, earlier: Run) -> Bool {
  identical(self, earlier) or remembers(earlier, self)
}

// The attempt is now the latest thing to undo, and only the oldest of 1,000 has been forgotten.
spec fn remembers(before: Run, after: Run) -> Bool {
  kept = if before.history.size < 1000 { before.history[..] } else { before.history[1..] }
  identical(after.history[..], kept + [before.attempt])
}

// It's where some number of undos would leave it.
spec fn has_gone_back(before: Run, after: Run) -> Bool {
  after.history.size <= before.history.size
    and identical(
      after.history + [after.attempt],
      (before.history + [before.attempt])[..after.history.size + 1],
    )
}
