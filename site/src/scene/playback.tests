import random
import ../rules/step
import ../rules/temple { chambers }

// Queues up steps through the first chamber, all at once.
fn queued(steps: [Heading]) -> Playback {
  var room = copy chambers[0].start
  var playback = Playback(room)
  for heading in steps {
    playback.add(step.play(room, heading))
    room = step.outcome(room, heading) else panic("blocked")
  }

  playback
}

fn run(edit playback: Playback, frames_a_second: Int) -> List<Cue> {
  var cues = List<Cue>()
  for _ in 0..3 * frames_a_second { cues.append(playback.advance(1.0 / F64(frames_a_second))) }
  cues
}

test "everything is cued once and in order, at any frame rate" {
  var playback = queued([:east, :east, :west, :west])
  expect run(edit playback, each(2, 60, 240)) == [
    Cue.footstep,
    :footstep,
    :tipped,
    :scraped(Tile { east: -1, north: 1 }),
    :scraped(Tile { east: 0, north: 1 }),
    :locked(0),
    :footstep,
    :footstep,
    :opened,
  ]
  expect playback.is_done() and playback.facing == :west
  expect playback.explorer_place() == Place {}
  expect playback.stone_place(0) == Place { east: 1.0, north: 1.0 }
}

test "a stone waits for the floor to tip" {
  var playback = queued([:east])
  _ = run(edit playback, 60)
  playback.add(step.play(playback.room, :east))
  _ = playback.advance(step_seconds + tipping_seconds - 0.01)
  expect playback.stone_place(0).east == -2.0
  _ = playback.advance(0.01 + slide_seconds / 2.0)
  expect (playback.stone_place(0).east + 1.5).abs() < 0.001
  expect not playback.looks_locked(0)
}

test "the floor comes to rest tipped toward the sum, and steeply only past the threshold" {
  var playback = queued([:east, :east])
  _ = run(edit playback, 60)
  expect playback.tilt.east > 0.09 and 0.0 < playback.tilt.north < 0.03
  expect slope(-5, 5) == -0.03 and slope(-6, 5) < -0.09
}

test "a sliding stone raises dust and a locking one sparks, and both clear" {
  var playback = queued([:east, :east])
  _ = playback.advance(2.0)
  expect playback.effects.map(effect => effect.kind is :sparks(_)) == [false, false, true]
  _ = playback.advance(effect_seconds + 0.01)
  expect playback.effects.is_empty()
}

test "whenever steps and jumps come, the picture comes to rest on the room being played" (
  seed: Int,
) {
  var rng = random.new(seed)
  start = chambers[rng.below(chambers.size)].start
  var room = copy start, playback = Playback(start)
  for _ in 0..40 {
    heading = Heading.all[rng.below(4)]
    if rng.below(10) == 0 {
      room = start
      playback.jump_to(room)
    } else {
      playback.add(step.play(room, heading))
      room = step.outcome(room, heading) else room
    }

    _ = playback.advance([0.0, 0.001, 0.016, 0.5][rng.below(4)])
  }

  _ = run(edit playback, 60)
  _ = run(edit playback, 60)
  expect playback.is_done() and playback.room == room
  expect playback.explorer_place() == center_of(room.explorer)
  for index, stone in room.stones {
    expect playback.stone_place(index) == center_of(stone.tile)
    expect playback.looks_locked(index) == (stone.tile == stone.carving)
  }
}

fn drawn_stones(playback: Playback) -> List<Place> {
  List.filled_by(playback.room.stones.size, index => playback.stone_place(index))
}

// Watches the rest of the animation, a frame at a time.
fn is_a_stone_seen_to_move(playback: Playback) -> Bool {
  var later = copy playback
  while not later.is_done() {
    _ = later.advance(0.005)
    if drawn_stones(later) != drawn_stones(playback) { return true }
  }

  false
}

test "the stones count as stopped just when none will be seen to move again" (seed: Int) {
  var rng = random.new(seed)
  var room = copy chambers[rng.below(chambers.size)].start
  var playback = Playback(room)
  for _ in 0..30 {
    if rng.below(2) == 0 {
      heading = Heading.all[rng.below(4)]
      playback.add(step.play(room, heading))
      room = step.outcome(room, heading) else room
    }

    _ = playback.advance([0.0, 0.016, 0.1, 0.3][rng.below(4)])
    expect playback.have_stones_stopped() == not is_a_stone_seen_to_move(playback)
  }
}
