// The game in progress. Every change to it goes through this file.
import extra/undo { History }
import ./progress
import ./rules/grid { Heading }
import ./rules/room { Room }
import ./rules/step
import ./rules/temple { Chamber, chambers }
import ./scene/playback { Playback }

pub data Attempt { room: Room, steps: Int = 0 }

pub var chamber: Chamber = progress.records.resume()
pub var attempt = Attempt { room: @chamber.start }
pub var playback = Playback(@chamber.start)
var history = History<Attempt>.new()

// The room that's on the screen, which trails the attempt's while things are moving.
pub live shown = @playback.room
pub live is_won = @shown.is_door_open() and @playback.is_done()
pub live can_undo = @history.can_undo()

// A chamber's place in the temple, counting from 1.
pub live number = chambers.find_where(it => it.name == @chamber.name).map(index => index + 1)
pub live next_chamber: Chamber? = if @number is some(number) { chambers.get(number) } else { none }

pub fn enter(chamber: Chamber) {
  @chamber = chamber
  @attempt = Attempt { room: chamber.start }
  @playback = Playback(chamber.start)
  @history.clear()
  progress.note_entry(chamber.name)
}

pub fn take_step(heading: Heading) {
  if @attempt.room.is_door_open() { return }
  moments = step.play(@attempt.room, heading)
  room = moments.last() else return
  @history.record(@attempt)
  @attempt = Attempt { room, steps: @attempt.steps + 1 }
  @playback.add(moments)
  if room.is_door_open() { progress.note_finish(@chamber.name, @attempt.steps) }
}

pub fn undo() {
  if @history.undo(edit @attempt) { @playback.jump_to(@attempt.room) }
}

// This can be undone too, in case it was a slip.
pub fn restart() {
  if @attempt.steps == 0 { return }
  @history.record(@attempt)
  @attempt = Attempt { room: @chamber.start }
  @playback.jump_to(@attempt.room)
}

task animate {
  var last_frame = await Window.next_frame()
  loop {
    now = await Window.next_frame()

    // A hidden tab gets no frames, so a long gap counts as a short one.
    _ = @playback.advance(min(now - last_frame, 500.0) / 1000.0)
    last_frame = now
  }
}
