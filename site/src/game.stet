// The game in progress. Every change to it goes through this file.
import ./progress
import ./rules/grid { Heading, Tile }
import ./rules/hint { Hint }
import ./rules/route { Route }
import ./rules/run { Run }
import ./rules/temple { Chamber, chambers }
import ./scene/lens { Lens, Pixel }
import ./scene/playback { Playback }
import ./sound

var run = Run(progress.records.resume())
pub var playback = Playback(@run.attempt.room)

// The picture always comes to rest on the room that's being played. The playback changes on every
// frame, so it's kept apart from the run, and each function that changes the run claims this too.
tested claim is_in_step(@run, @playback)

fn is_in_step(run: Run, playback: Playback) -> Bool { playback.destination() == run.attempt.room }

// The lens that the canvas was last painted through.
var lens: Lens? = none

// Where the mouse is pointing. This isn't a tile, since the floor can move under a resting mouse.
var aim: Pixel? = none
live aimed_tile: Tile? = if @aim is some(aim) { tile_at(aim) } else { none }

fn tile_at(pixel: Pixel) -> Tile? {
  (try @lens).on(@shown.floor, @playback.tilt).tile_at(@shown.floor, pixel)
}

pub live chamber = @run.chamber
pub live attempt = @run.attempt

// The room that's on the screen, which trails the attempt's while things are moving.
pub live shown = @playback.room
live is_still = @playback.is_done()
live have_stones_stopped = @playback.have_stones_stopped()
pub live is_won = @is_still and @shown.is_door_open()
pub live can_undo = @run.can_undo()

live is_lost = hint.should_warn(@attempt.room)

pub live advice: Hint? = if @is_lost and @have_stones_stopped { :dead_end } else { @run.hint }

// The route to draw on the floor, which is what a click would do, or else the hint's.
pub live forecast: Route? = if @is_still { aimed_route() else hinted_route() } else { none }

fn aimed_route() -> Route? { route.toward(@attempt.room, try @aimed_tile) }

fn hinted_route() -> Route? {
  :go(steps, _) = try @run.hint else return none
  route.along(@attempt.room, steps)
}

// A chamber's place in the temple, counting from 1.
pub live number = chambers.find_where(it => it.name == @chamber.name).map(index => index + 1)
pub live next_chamber: Chamber? = if @number is some(number) { chambers.get(number) } else { none }

pub fn enter(chamber: Chamber) {
  begin(chamber)

  // A day's floor isn't returned to after a reload, since its day may be over.
  if @number is not none { progress.note_entry(chamber.name) }
}

// This and play_step leave the saving to their callers, since a proof can't follow vars past a
// save.
fn begin(chamber: Chamber) {
  claim is_in_step(@run, @playback)
  claim @run.chamber == chamber and @run.attempt.steps == 0
  claim if chamber != (old @run).chamber { @run.hint is none }

  // Only leaving a chamber can cost the player their run.
  claim if chamber == (old @run).chamber { @run.has_kept(old @run) }

  if chamber == @run.chamber { @run.restart() } else { @run = Run(chamber) }
  @playback = Playback(chamber.start)
  @aim = none
}

pub fn take_step(heading: Heading) {
  claim if @run.attempt.room.is_solved() and not (old @run).attempt.room.is_solved() {
    progress.note_finish called
  }

  if play_step(heading) { progress.note_finish(@run) }
}

// Returns whether this step opened the door.
fn play_step(heading: Heading) -> Bool {
  claim if old is_in_step(@run, @playback) { is_in_step(@run, @playback) }
  claim result == (@run.attempt.room.is_solved() and not (old @run).attempt.room.is_solved())

  moments = @run.take_step(heading)
  if moments.is_empty() { return false }
  @playback.add(moments)
  @aim = none
  @attempt.room.is_door_open()
}

pub fn look_through(lens: Lens) { @lens = lens }

pub fn aim_at(pixel: Pixel?) { @aim = pixel }

// This waits for stones to stop, so that a double click can't walk on through the first's slide.
pub fn walk_toward(pixel: Pixel) {
  if not @have_stones_stopped { return }
  tile = tile_at(pixel) else return
  chosen = route.toward(@attempt.room, tile) else return
  for heading in chosen.steps { take_step(heading) }
}

pub fn undo() {
  claim if old is_in_step(@run, @playback) { is_in_step(@run, @playback) }

  if @run.undo() { show_attempt() }
}

pub fn restart() {
  claim if old is_in_step(@run, @playback) { is_in_step(@run, @playback) }

  if @run.restart() { show_attempt() }
}

pub fn rewind() {
  claim is_in_step(@run, @playback)

  @run.rewind()
  show_attempt()
}

fn show_attempt() { @playback.jump_to(@attempt.room) }

pub fn ask_for_hint() {
  claim if old is_in_step(@run, @playback) { is_in_step(@run, @playback) }

  if @run.ask_for_hint() { @aim = none }
}

task animate {
  var last_frame = await Window.next_frame()
  loop {
    now = await Window.next_frame()

    // A hidden tab gets no frames, so a long gap counts as a short one.
    for cue in @playback.advance(min(now - last_frame, 500.0) / 1000.0) { sound.play(cue) }
    last_frame = now
  }
}
