import ../helpers/floors { layout_of, moon_floor, random_layout, ready, tile }
import ./model { World, world_of }
import ./plan
import ./temple { chambers }

test "a draft is unfinished until it has a stone, and every piece has its partner" {
  var layout = Layout()
  expect judge(layout) == :unfinished(false, [])
  layout.place(tile(1, 1), :carving(:moon))
  expect judge(layout) == :unfinished(false, [:carving(:moon)])
  layout.place(tile(-2, 1), :stone(:moon))
  expect judge(layout) == :ready(4)

  // This would be tipping too, but that comes second.
  layout.place(tile(2, 2), :stone(:peak))
  layout.place(tile(0, 2), :carving(:leaf))
  expect judge(layout) == :unfinished(true, [:carving(:leaf), :stone(:peak)])
}

test "a sum that's past the threshold is tipping, and one that only reaches it isn't" {
  var layout = moon_floor()
  layout.threshold = 2
  expect judge(layout) == :ready(2)
  layout.threshold = 5
  layout.place(tile(1, 0), :explorer)
  expect judge(layout) == :ready(3)
  layout.place(tile(0, 1), :explorer)
  expect judge(layout) == :tipping(Lean { east: -2, north: 6 })
}

test "an impossible draft says which of three things is in the way" {
  var layout = moon_floor()
  layout.threshold = 8
  tiles = [2, 1, 0, -1, -2].map(north => tile(-2, north))
  expect judge(layout) == :impossible(:stranded([Range { symbol: :moon, tiles }]))

  layout.threshold = 5
  layout.place(tile(-2, -2), :stone(:leaf))
  layout.place(tile(-1, -1), :carving(:leaf))
  expect judge(layout) == :impossible(:never_all_locked)

  peak = plan.read(5, ". . . . .\n. P . p .\n. . @ . .\n. # . . .\n. . . . .")
  expect judge(layout_of(peak)) == :impossible(:never_level)
}

test "The Sanctum grows too intricate as its posts are removed" {
  set_time_limit(120s)
  var layout = layout_of(chambers[15].start)
  expect survey.reachable(layout.room(), 7702)?.size == 7702 and judge(layout) == :ready(36)
  expect survey.reachable(layout.room(), 7701) is none
  layout.remove(tile(2, 3))
  expect survey.reachable(layout.room(), 50_000)?.size == 39_987 and judge(layout) == :ready(36)
  layout.remove(tile(0, 2))
  expect survey.reachable(layout.room(), 100_000)?.size == 91_302 and judge(layout) == :intricate
}

// The verdict that README.md gives a finished floor, by the plain model alone.
fn model_verdict(start: World, symbols: [Symbol]) -> Verdict {
  (east, north) = start.sums()
  if max(east.abs(), north.abs()) > start.threshold { return :tipping(Lean { east, north }) }
  worlds = start.all_positions().keys()
  if worlds.size > 50_000 { return :intricate }
  if start.fewest_steps() is some(par) { return :ready(par) }

  moments = worlds + worlds.flat_map(world => Heading.all.flat_map(way => world.moments(way)))
  var ranges = List<Range>()
  for index, block in start.blocks {
    places = Set.of(moments.map(world => world.blocks[index].at)).keys()
    if places.has(block.home) { continue }
    tiles = places.sorted_by(at => (-at.1, at.0)).map(at => tile(at.0, at.1))
    ranges.push(Range { symbol: symbols[index], tiles })
  }

  if not ranges.is_empty() { return :impossible(:stranded(ranges)) }
  can_all_lock = worlds.any(world => world.blocks.all(it => it.at == it.home))
  :impossible(if can_all_lock { :never_level } else { :never_all_locked })
}

test "it agrees with a plain model on the verdict, and on how many positions there are" {
  set_time_limit(120s)
  var counts = [0; 5]
  for seed in 0..800 {
    layout = random_layout(seed, 3, 2)
    (room, verdict) = (layout.room(), judge(layout))
    expect verdict == model_verdict(world_of(room), room.stones.map(it => it.symbol))
    expect survey.reachable(room, 50_000)?.size == world_of(room).all_positions().size
    counts[
      match verdict {
        :ready(_) => 0
        :impossible(:stranded(_)) => 1
        :impossible(:never_all_locked) => 2
        :impossible(:never_level) => 3
        else => 4
      }
    ] += 1
  }

  // Each answer has to come up.
  expect counts.all(count => count >= 3)
}
