// Plays the moments of a step one after another, so that the picture follows the rules smoothly.
// The game never waits for it, and it hurries when it falls behind.
import ../rules/grid { Heading, Tile }
import ../rules/room { Room }
import ./color { color_of }
import ./effects { Effect, effect_seconds }
import ./lens { Place, Tilt, center_of }

const step_seconds = 0.15
const slide_seconds = 0.12
const door_seconds = 0.9

// The floor gets this long to tip before its stones set off in a new direction.
const tipping_seconds = 0.2

// Something that has just happened on the screen.
pub type Cue = footstep | tipped | scraped(Tile) | stopped(Tile) | locked(index: Int) | opened

pub type Playback {
  // The picture is on its way from `before` to `room`.
  before: Room,
  pub readonly room: Room,
  waiting: List<Room> = [],
  // How much of that way is done, up to 1. It's negative during a pause.
  progress: F64 = 1.0,
  pub readonly facing: Heading = :south,
  pub readonly tilt: Tilt = Tilt {},
  swing: Tilt = Tilt {},
  // How far the door has opened, from 0 to 1.
  pub readonly opening: F64 = 0.0,
  // How long the room has been on the screen, in seconds.
  pub readonly age: F64 = 0.0,
  // Its age when something last moved.
  stirred: F64 = 0.0,
  pub readonly effects: List<Effect> = [],
}
  // Only new moments or a jump can change where the picture is heading.
  claim every method except [add, jump_to] { @destination() == old @destination() }

pub fn Playback.new(room: Room) -> Playback {
  claim result.to_show() == [room]

  Playback { before: room, room }
}

// The room that's on the screen, and those that will follow it.
pub spec fn Playback.to_show(self) -> [Room] { [@room] + @waiting }

// The room that the picture will come to rest on.
pub fn Playback.destination(self) -> Room {
  claim result == @to_show().last()

  @waiting.last() else @room
}

pub fn Playback.add(edit self, moments: [Room]) {
  claim @to_show() == old @to_show() + moments

  @waiting.extend(moments)
}

// Drops whatever was still to be shown. The floor swings to its new tilt from where it is.
pub fn Playback.jump_to(edit self, room: Room) {
  claim @to_show() == [room]

  self = Playback { before: room, room, facing: @facing, tilt: @tilt, age: @age, stirred: @age }
}

pub fn Playback.is_done(self) -> Bool {
  claim if result { @room == @destination() }

  @progress >= 1.0 and @waiting.is_empty()
}

// Whether each stone is drawn where it will stay. The explorer may still be walking.
pub fn Playback.have_stones_stopped(self) -> Bool {
  claim if result { @room.stones == @destination().stones }

  has_arrived = @progress >= 1.0 or @before.stones == @room.stones
  has_arrived and @waiting.all(moment => moment.stones == @room.stones)
}

// By now the floor has stopped swinging, the dust has cleared and the door has opened.
pub fn Playback.is_asleep(self) -> Bool { @is_done() and @age - @stirred > 2.0 }

pub fn Playback.advance(edit self, seconds: F64) -> List<Cue> {
  claim has_moved_on(old self, self)

  @age += seconds
  if not @is_done() { @stirred = @age }
  @settle_floor(seconds)
  @opening = if @is_done() and @room.is_door_open() {
    min(@opening + seconds / door_seconds, 1.0)
  } else {
    0.0
  }

  var cues = List<Cue>()
  var time_left = seconds
  while time_left > 0.0 and not @is_done() {
    invariant has_moved_on(old self, self)

    if @progress >= 1.0 { cues.append(@begin_next()) }
    hurry = 1.0 + 0.5 * F64(@steps_behind())
    duration = (if @is_walking() { step_seconds } else { slide_seconds }) / hurry
    needed = (1.0 - @progress) * duration
    @progress = if time_left >= needed { 1.0 } else { @progress + time_left / duration }
    time_left -= needed
    if @progress >= 1.0 { cues.append(@arrivals()) }
  }

  now = @age
  @effects.retain(effect => now - effect.began < effect_seconds)
  @effects.append(cues.filter_map(cue => @effect_of(cue)))
  cues
}

// Moments only leave from the front, so they're shown in order.
spec fn has_moved_on(before: Playback, after: Playback) -> Bool {
  after.waiting.size <= before.waiting.size
    and after.to_show() == before.to_show()[before.waiting.size - after.waiting.size..]
}

fn Playback.effect_of(self, cue: Cue) -> Effect? {
  match cue {
    :scraped(tile) => Effect { kind: :dust(0.35), tile, began: @age }
    :stopped(tile) => Effect { kind: :dust(1.0), tile, began: @age }
    :locked(index) => {
      stone = @room.stones[index]
      Effect { kind: :sparks(color_of(stone.symbol)), tile: stone.tile, began: @age }
    }
    :footstep | :tipped | :opened => none
  }
}

fn Playback.steps_behind(self) -> Int {
  var steps = 0, tile = @room.explorer
  for moment in @waiting {
    if moment.explorer != tile { steps += 1 }
    tile = moment.explorer
  }

  steps
}

fn Playback.is_walking(self) -> Bool { @before.explorer != @room.explorer }

fn Playback.begin_next(edit self) -> List<Cue> {
  is_new_slope = @is_walking() or @before.downhill() != @room.downhill()
  @before = replace(edit @room, @waiting.remove(0))
  @progress = 0.0
  if not @is_walking() {
    if is_new_slope { @progress = -tipping_seconds / slide_seconds }
    return []
  }

  @facing =
    Heading.all.first_where(way => @before.explorer.next(way) == @room.explorer) else @facing
  threshold = @room.floor.threshold
  was_tipped = @before.lean().slopes(threshold)
  tips = @room.lean().slopes(threshold).any(slope => not was_tipped.has(slope))
  if tips { [:footstep, :tipped] } else { [:footstep] }
}

fn Playback.arrivals(self) -> List<Cue> {
  var cues = List<Cue>()
  for index, stone in @room.stones {
    if stone == @before.stones[index] { continue }
    goes_on = @waiting.first() is some(next) and next.stones[index] != stone
    cues.push(
      if stone.is_locked() {
        :locked(index)
      } else if goes_on {
        :scraped(stone.tile)
      } else {
        :stopped(stone.tile)
      }
    )
  }

  if @room.is_door_open() { cues.push(:opened) }
  cues
}

// The floor swings to its tilt like a damped spring. Short strides keep that stable.
fn Playback.settle_floor(edit self, seconds: F64) {
  (lean, threshold) = (@room.lean(), @room.floor.threshold)
  goal = Tilt { east: slope(lean.east, threshold), north: slope(lean.north, threshold) }
  strides = (seconds / 0.01).ceil().to_int_clamped(1, 100)
  stride = seconds / F64(strides)
  for _ in 0..strides {
    @swing += ((goal - @tilt) * 110.0 - @swing * 11.0) * stride
    @tilt += @swing * stride
  }
}

// The floor gives a little up to the threshold, and lurches once the sum is past it.
fn slope(sum: Int, threshold: Int) -> F64 {
  excess = F64(sum.abs() - threshold)
  if excess <= 0.0 { return 0.03 * F64(sum) / F64(threshold) }
  steepness = 0.09 + 0.08 * excess / (excess + 10.0)
  if sum < 0 { -steepness } else { steepness }
}

fn Playback.between(self, from: Tile, to: Tile) -> Place {
  center_of(from) + (center_of(to) - center_of(from)) * max(@progress, 0.0)
}

pub fn Playback.explorer_place(self) -> Place { @between(@before.explorer, @room.explorer) }

pub fn Playback.stone_place(self, index: Int) -> Place {
  @between(@before.stones[index].tile, @room.stones[index].tile)
}

// A stone only looks locked once it has arrived.
pub fn Playback.looks_locked(self, index: Int) -> Bool {
  @room.stones[index].is_locked() and (@progress >= 1.0 or @before.stones[index].is_locked())
}

// This swings out and back during a step, to alternate sides.
pub fn Playback.stride(self) -> F64 {
  if not @is_walking() { return 0.0 }
  side = if (@room.explorer.east + @room.explorer.north) % 2 == 0 { 1.0 } else { -1.0 }
  side * 4.0 * @progress * (1.0 - @progress)
}
