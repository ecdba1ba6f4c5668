// The game in progress. Every change to it goes through this file.
import ./bookmark
import ./progress
import ./rules/built { Built }
import ./rules/grid { Heading, Tile }
import ./rules/hint { Hint }
import ./rules/route { Route }
import ./rules/run { Run }
import ./rules/shelf { Shelf }
import ./rules/step
import ./rules/temple { Chamber, chambers }
import ./rules/wins { Wins }
import ./scene/lens { Lens, Pixel }
import ./scene/playback { Playback }
import ./sound

var run = progress.shelf.resume(bookmark.first_chamber())
pub var playback = Playback(@run.attempt.room)

// While a draft is tried, `run` is the trial's, and that of the player's own chamber waits here.
var set_aside: Run? = none
pub live is_trial = @set_aside is not none
var wins = Wins()

// The picture always comes to rest on the room that's being played. The playback changes on every
// frame, so it's kept apart from the run, and each function that changes the run claims this too.
tested claim is_in_step(@run, @playback)

fn is_in_step(run: Run, playback: Playback) -> Bool { playback.destination() == run.attempt.room }

// The lens that the canvas was last painted through.
var lens: Lens? = none

// Where the mouse is pointing. This isn't a tile, since the floor can move under a resting mouse.
var aim: Pixel? = none
live aimed_tile: Tile? = if @aim is some(aim) { tile_at(aim) } else { none }

fn tile_at(pixel: Pixel) -> Tile? {
  (try @lens).on(@shown.floor, @playback.tilt).tile_at(@shown.floor, pixel)
}

// The chamber that the player is in, which during a trial isn't the one that's being played.
pub live entered = (@set_aside else @run).chamber

pub live chamber = @run.chamber
pub live attempt = @run.attempt
pub live is_built = built.from_key(@chamber.key) is not none
pub live name: Text = progress.my_chambers.name_of(@chamber)

// The room that's on the screen, which trails the attempt's while things are moving.
pub live shown = @playback.room
live is_still = @playback.is_done()
live have_stones_stopped = @playback.have_stones_stopped()
pub live is_won = @is_still and @shown.is_door_open()
pub live can_undo = @run.can_undo()

live is_lost = hint.should_warn(@attempt.room)

pub live shown_hint: Hint? = if @is_lost and @have_stones_stopped { :dead_end } else { @run.hint }

// The route to draw on the floor, which is what a click would do, or else the hint's.
pub live forecast: Route? = if @is_still { aimed_route() else hinted_route() } else { none }

fn aimed_route() -> Route? { route.toward(@attempt.room, try @aimed_tile) }

fn hinted_route() -> Route? {
  :go(steps, _) = try @run.hint else return none
  route.along(@attempt.room, steps)
}

// A chamber's place in the temple, counting from 1.
pub live number = chambers.find_where(it => it.key == @chamber.key).map(index => index + 1)
pub live next_chamber: Chamber? = if @number is some(number) { chambers.get(number) } else { none }

// The steps of the run that choosing this chamber would go on with, or 0 if it would begin afresh.
pub fn steps_under_way(chamber: Chamber) -> Int {
  if chamber != @entered { return progress.shelf.resume(chamber).attempt.steps }
  own = (@set_aside else @run).attempt
  if own.room.is_door_open() { 0 } else { own.steps }
}

pub fn enter(chamber: Chamber) {
  end_trial()
  if begin(chamber, progress.shelf) { progress.note_run(@run) }
  bookmark.note_entry(chamber.key)
}

pub fn begin_trial(draft: Built) {
  claim identical(@run, Run(draft.chamber())) and is_in_step(@run, @playback)
  claim identical(@set_aside, some(old @set_aside else old @run))

  if not @is_trial { @set_aside = @run }
  show(Run(draft.chamber()))
}

pub fn end_trial() {
  claim @set_aside is none and identical(@run, old @set_aside else old @run)
  claim if old is_in_step(@run, @playback) { is_in_step(@run, @playback) }

  if @set_aside.take() is some(run) { show(run) }
}

// This draft has just been saved, so any trial that opened its door now counts.
pub fn credit_trials(saved: Built) {
  claim if (old @wins).steps(saved.chamber().key) is not none { progress.note_finish called }

  if @wins.collect(saved.chamber().key) is some(run) { progress.note_finish(run) }
}

fn show(take run: Run) {
  @playback = Playback(run.attempt.room)
  @run = run
  @aim = none
}

// Returns whether it was a restart. This, play_step and play_back leave the saving to their
// callers, since a proof can't follow vars past a save.
fn begin(chamber: Chamber, shelf: Shelf) -> Bool {
  claim if old is_in_step(@run, @playback) { is_in_step(@run, @playback) }
  claim result == (chamber == (old @run).chamber and (old @run).attempt.room.is_solved())
  claim if chamber != (old @run).chamber {
    identical(@run, shelf.resume(chamber))
  } else if result {
    @run.attempt.steps == 0 and @run.has_kept(old @run)
  } else {
    identical(@run, old @run)
  }

  is_here = chamber == @run.chamber
  if is_here and not @run.attempt.room.is_door_open() { return false }
  if is_here { @run.restart() } else { @run = shelf.resume(chamber) }
  @playback = Playback(@run.attempt.room)
  @aim = none
  is_here
}

pub fn take_step(heading: Heading) {
  spec was = (old @run).attempt.room
  claim if old @set_aside is none
      and not was.is_solved()
      and step.outcome(was, heading) is some(room) {
    progress.note_run called and (if room.is_solved() { progress.note_finish called })
  }

  if not play_step(heading) or @set_aside is not none { return }
  if @run.attempt.room.is_door_open() { progress.note_finish(@run) }
  progress.note_run(@run)
}

// Returns whether the step was taken.
fn play_step(heading: Heading) -> Bool {
  spec was = (old @run).attempt.room
  claim if old is_in_step(@run, @playback) { is_in_step(@run, @playback) }
  claim result == (not was.is_solved() and step.outcome(was, heading) is not none)
  claim if result { @run.attempt.room == step.outcome(was, heading) }
  claim identical(@set_aside, old @set_aside)
  claim if result and @set_aside is not none and @run.attempt.room.is_solved() {
    @wins.has_matched(@run)
  } else {
    identical(@wins, old @wins)
  }

  moments = @run.take_step(heading)
  if moments.is_empty() { return false }
  @playback.add(moments)
  @aim = none
  if @set_aside is not none and @run.attempt.room.is_door_open() { @wins.add(@run) }
  true
}

pub fn look_through(lens: Lens) { @lens = lens }

pub fn aim_at(pixel: Pixel?) { @aim = pixel }

// This waits for stones to stop, so that a double click can't walk on through the first's slide.
pub fn walk_toward(pixel: Pixel) {
  if not @have_stones_stopped { return }
  tile = tile_at(pixel) else return
  chosen = route.toward(@attempt.room, tile) else return
  for heading in chosen.steps { take_step(heading) }
}

type Retreat = undo | restart | rewind

pub fn undo() { retreat(:undo) }

pub fn restart() { retreat(:restart) }

pub fn rewind() { retreat(:rewind) }

fn retreat(how: Retreat) {
  if play_back(how) and not @is_trial { progress.note_run(@run) }
}

// Returns false if there was nothing to go back to.
fn play_back(how: Retreat) -> Bool {
  claim if result or old is_in_step(@run, @playback) { is_in_step(@run, @playback) }
  claim if not result { how != :rewind and identical(@run, old @run) }

  match how {
    :undo => if not @run.undo() { return false }
    :restart => if not @run.restart() { return false }
    :rewind => @run.rewind()
  }

  @playback.jump_to(@attempt.room)
  true
}

pub fn ask_for_hint() {
  claim if old is_in_step(@run, @playback) { is_in_step(@run, @playback) }

  if @run.ask_for_hint() { @aim = none }
}

task arrive {
  bookmark.note_arrival(@run.chamber.key)
  progress.tidy_up()
}

// It may have been deleted in this tab, or in another. Any trial goes on.
task leave_deleted_chamber {
  run while progress.is_deleted(@entered.key)

  refuge = progress.records.resume()
  if @is_trial {
    @set_aside = progress.shelf.resume(refuge)
    bookmark.note_entry(refuge.key)
  } else {
    enter(refuge)
  }
}

task animate {
  var last_frame = await Window.next_frame()
  loop {
    now = await Window.next_frame()

    // A hidden tab gets no frames, so a long gap counts as a short one.
    for cue in @playback.advance(min(now - last_frame, 500.0) / 1000.0) { sound.play(cue) }
    last_frame = now
  }
}
