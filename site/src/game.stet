// The game in progress. Every change to it goes through this file.
import extra/undo { History }
import ./progress
import ./rules/grid { Heading, Tile }
import ./rules/hint { Hint }
import ./rules/room { Room }
import ./rules/route { Route }
import ./rules/solver
import ./rules/step
import ./rules/temple { Chamber, chambers }
import ./scene/playback { Playback }
import ./sound

pub data Attempt { room: Room, steps: Int = 0 }

pub var chamber: Chamber = progress.records.resume()
pub var attempt = Attempt { room: @chamber.start }
pub var playback = Playback(@chamber.start)
var history = History<Attempt>.new()

// The tile that the mouse is over.
var aim: Tile? = none
var asked_for: Hint? = none

// The room that's on the screen, which trails the attempt's while things are moving.
pub live shown = @playback.room
live is_still = @playback.is_done()
pub live is_won = @is_still and @shown.is_door_open()
pub live can_undo = @history.can_undo()

live is_lost = hint.should_warn(@attempt.room)

pub live advice: Hint? = if @is_lost and @shown.stones == @attempt.room.stones {
  :dead_end
} else {
  @asked_for
}

// The route to draw on the floor, which is what a click would do, or else the hint's.
pub live forecast: Route? = if @is_still { aimed_route() else hinted_route() } else { none }

fn aimed_route() -> Route? { route.toward(@attempt.room, try @aim) }

fn hinted_route() -> Route? {
  :go(steps, _) = try @asked_for else return none
  route.along(@attempt.room, steps)
}

// A chamber's place in the temple, counting from 1.
pub live number = chambers.find_where(it => it.name == @chamber.name).map(index => index + 1)
pub live next_chamber: Chamber? = if @number is some(number) { chambers.get(number) } else { none }

pub fn enter(chamber: Chamber) {
  @chamber = chamber
  @attempt = Attempt { room: chamber.start }
  @playback = Playback(chamber.start)
  @history.clear()
  @asked_for = none
  @aim = none

  // A day's floor isn't returned to after a reload, since its day may be over.
  if @number is not none { progress.note_entry(chamber.name) }
}

pub fn take_step(heading: Heading) {
  if @attempt.room.is_door_open() { return }
  moments = step.play(@attempt.room, heading)
  room = moments.last() else return
  @history.record(@attempt)
  @attempt = Attempt { room, steps: @attempt.steps + 1 }
  @playback.add(moments)
  @asked_for = @asked_for?.after(heading)
  @aim = none
  if room.is_door_open() { progress.note_finish(@chamber.name, @attempt.steps) }
}

pub fn aim_at(tile: Tile?) { @aim = tile }

// This waits for stones to stop, so that a double click can't walk on through the first's slide.
pub fn walk_toward(tile: Tile) {
  if @shown.stones != @attempt.room.stones { return }
  chosen = route.toward(@attempt.room, tile) else return
  for heading in chosen.steps { take_step(heading) }
}

pub fn undo() {
  if @history.undo(edit @attempt) { show_attempt() }
}

// This can be undone too, in case it was a slip.
pub fn restart() {
  if @attempt.steps == 0 { return }
  @history.record(@attempt)
  @attempt = Attempt { room: @chamber.start }
  show_attempt()
}

// Undoes steps until the door can be opened again. If the history doesn't reach that far, it goes
// to the chamber's start, from which the door can always be opened.
pub fn rewind() {
  while solver.solve(@attempt.room) is none {
    if @history.can_undo() { undo_through_slide() } else { restart() }
  }
}

// A step that moved no stone can be walked back, so it's never the one that lost the chamber.
fn undo_through_slide() {
  stones = copy @attempt.room.stones
  while @history.can_undo() and @attempt.room.stones == stones { undo() }
}

fn show_attempt() {
  @playback.jump_to(@attempt.room)
  @asked_for = none
}

pub fn ask_for_hint() {
  if @attempt.room.is_door_open() { return }
  @asked_for = hint.for_room(@attempt.room)
  @aim = none
}

task animate {
  var last_frame = await Window.next_frame()
  loop {
    now = await Window.next_frame()

    // A hidden tab gets no frames, so a long gap counts as a short one.
    for cue in @playback.advance(min(now - last_frame, 500.0) / 1000.0) { sound.play(cue) }
    last_frame = now
  }
}
