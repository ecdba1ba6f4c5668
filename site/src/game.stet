// The game in progress. Every change to it goes through this file.
import ./rules/grid { Heading }
import ./rules/room { Room }
import ./rules/step
import ./rules/temple { Chamber, chambers }
import ./scene/playback { Playback }

pub data Attempt { room: Room, steps: Int = 0 }

pub var chamber: Chamber = chambers[0]
pub var attempt = Attempt { room: chambers[0].start }
pub var playback = Playback(chambers[0].start)

// The room that's on the screen, which trails the attempt's while things are moving.
pub live shown = @playback.room

pub fn take_step(heading: Heading) {
  if @attempt.room.is_door_open() { return }
  moments = step.play(@attempt.room, heading)
  room = moments.last() else return
  @attempt = Attempt { room, steps: @attempt.steps + 1 }
  @playback.add(moments)
}

task animate {
  var last_frame = await Window.next_frame()
  loop {
    now = await Window.next_frame()

    // A hidden tab gets no frames, so a long gap counts as a short one.
    _ = @playback.advance(min(now - last_frame, 500.0) / 1000.0)
    last_frame = now
  }
}
