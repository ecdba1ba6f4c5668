import ../helpers/floors { moon_floor, moon_floor_at, posted_floor, ready, saved_line }

fn listing(library: Library) -> List<Text> { library.labels.map((_, it) => "{it.name} {it.par}") }

fn three_chambers() -> Library {
  var library = Library()
  library.save(ready(moon_floor()), "One")
  library.save(ready(posted_floor()), "Two\nlines")
  library.save(ready(moon_floor_at(2)), "One")
  library
}

test "saving the same layout renames it, and being sent it doesn't" {
  var library = three_chambers()
  library.save(ready(moon_floor()), "Mine")
  library.receive(ready(posted_floor()), "Theirs")
  expect listing(library) == ["Mine 4", "Two\nlines 6", "One 2"]
  library.remove(moon_floor())
  library.receive(ready(moon_floor()), "Theirs")
  expect listing(library) == ["Two\nlines 6", "One 2", "Theirs 4"]
  expect library.label_at(ready(moon_floor()).chamber().key)?.name == "Theirs"
  expect library.label_at("The First Step") is none
}

test "what has been saved goes on meaning the same" {
  code = "2.5." + "o".repeat(29) + "Moom" + "o".repeat(7) + "Y" + "o".repeat(40)
  expect Library.from_text("4 chamber=1.T25l.{code} 1417364231").label_at("Built 4 {code}")?.name
    == "One"
  expect ready(moon_floor()).chamber().key == "Built 4 {code}"
}

test "a change to any one byte of a chamber's line drops it, and no other" {
  library = three_chambers()
  expect Library.from_text(library.to_text()) == library
  lines = library.to_text().lines()
  for at, byte in lines[1].bytes {
    damaged = "{lines[1][..at]}{if byte == 'x' { "o" } else if byte.is_digit() and byte != '7' { "7" } else { "x" }}{lines[1][at + 1..]}"
    expect listing(Library.from_text("{lines[0]}\n{damaged}\n{lines[2]}")) == ["One 4", "One 2"]
  }
}

test "a chamber that was saved with a false par can't be opened, until it's saved again" {
  var library = Library.from_text(saved_line("Forged", moon_floor(), each(3, 5)))
  expect library.labels.size == 1 and library.open(moon_floor()) is none
  library.receive(ready(moon_floor()), "Theirs")
  expect library.open(moon_floor())?.par == 4 and listing(library) == ["Forged 4"]
}
