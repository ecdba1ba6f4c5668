import ../helpers/floors { moon_floor, posted_floor, ready }
import ./grid { Heading }
import ./layout { Layout }
import ./link { Name }
import ./run { Run }

fn Saves.with_chamber(take self, layout: Layout, name: Name) -> Saves {
  @library.save(ready(layout), name)
  self
}

// Plays the moon floor: east and back `detours` times, and then either to the door or one step.
fn Saves.with_run(take self, detours: Int, is_won: Bool) -> Saves {
  var run = Run(ready(moon_floor()).chamber())
  way = "ew".repeat(detours) + (if is_won { "eeww" } else { "e" })
  for letter in way.bytes {
    _ = run.take_step(if letter == 'e' { Heading.east } else { :west })
  }

  if run.attempt.room.is_door_open() { @records.add(run) }
  @shelf.put(run)
  self
}

fn with_moon() -> Saves {
  Saves { library: Library(), records: Records(), shelf: Shelf() }.with_chamber(
    moon_floor(),
    "Moon",
  )
}

test "of two tabs' bests the lower is kept, and of their runs or names the other tab's" {
  (mine, theirs) = each((0, 1), (1, 0))
  own = with_moon().with_run(mine, true).with_run(mine, false).with_chamber(moon_floor(), "Mine")
  newest =
    with_moon().with_run(theirs, true).with_run(theirs, false).with_chamber(moon_floor(), "Theirs")
  merged = Saves.merged(with_moon(), own, newest)
  expect merged.records.best.values() == [4]
  expect merged.shelf == newest.shelf and merged.library == newest.library
}

test "what only this tab has done is added to what the other has" {
  own = with_moon().with_run(0, true).with_run(0, false).with_chamber(moon_floor(), "Mine")
  merged = Saves.merged(with_moon(), own, with_moon().with_chamber(posted_floor(), "Post"))
  expect merged == own.with_chamber(posted_floor(), "Post")
}

test "a deletion that failed is carried out only if no other tab has saved since" {
  var own = with_moon()
  own.library.remove(moon_floor())
  expect Saves.merged(with_moon(), own, with_moon()) == own
  won = with_moon().with_run(0, true)
  expect Saves.merged(with_moon(), own, won) == won
}
