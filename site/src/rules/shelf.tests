import ./temple { chambers }

fn shelf_of(walks: [List<Heading>]) -> Shelf {
  var shelf = Shelf()
  for index, steps in walks {
    var run = Run(chambers[index])
    for heading in steps { _ = run.take_step(heading) }
    shelf.put(run)
  }

  shelf
}

fn counts(shelf: Shelf) -> List<Int> { chambers[..3].map(it => shelf.resume(it).attempt.steps) }

test "each run is saved on a line of its own, unless it's over or hasn't begun" {
  text = shelf_of([[:east, :east, :west, :west], [:south, :north], [], [:west]]).to_text()
  expect text.lines() == [
    `{"chamber":"Two Slopes","steps":["south","north"]}`,
    `{"chamber":"Sun and Moon","steps":["west"]}`,
  ]
  expect counts(Shelf.from_text(text)) == [0, 2, 0]
}

test "any runs read back as they were written" (walks: List<List<Heading>>) {
  shelf = shelf_of(walks[..min(walks.size, chambers.size)])
  expect Shelf.from_text(shelf.to_text()) == shelf
}

test "whatever becomes of one run's line, the others come back" (cut: u8, junk: Text) {
  lines = shelf_of([[:east], [:south, :south, :north], [:east, :west]]).to_text().lines()
  damaged = lines[1].first_bytes(cut % lines[1].size) + junk
  found = counts(Shelf.from_text([lines[0], damaged[..], lines[2]].join("\n")))
  expect found[0] == 1 and found[2] == 2
  if junk.is_empty() { expect found[1] == 0 }
}

test "a run that can't be read, has a blocked step or opens the door is dropped" {
  steps = each(
    `7`,
    `["east","up"]`,
    `["east","east","east"]`,
    `["east","east","west","west"]`,
    `["east","east","west","west","south"]`,
  )

  good = `{"chamber":"Two Slopes","steps":["south"]}`
  shelf = Shelf.from_text(`{"chamber":"The First Step","steps":` + steps + "}\n" + good)
  expect counts(shelf) == [0, 1, 0] and not shelf.resume(chambers[0]).can_undo()
}

test "only the runs of earlier days are dropped" {
  days = ["The Floor of 2026-12-31", "The Floor of 2027-01-08", "The Floor of 2027-01-09"]
  var shelf = Shelf()
  for chamber in chambers { shelf.ways[chamber.key] = [Heading.south] }
  for key in days { shelf.ways[key] = [Heading.south] }
  shelf.drop_days_before(Date.of(2027, 1, 8) else panic("it isn't a date"))
  expect days.map(key => shelf.has(key)) == [false, true, true]
  expect chambers.all(chamber => shelf.has(chamber.key))
}
