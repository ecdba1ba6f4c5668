// "My chambers": those that the player has built or been sent.
import crc
import json { Json }
import ./built { Built }
import ./layout { Layout }
import ./link { Design, Name }
import ./saves { merged_map }
import ./temple { Chamber }
import ./way { is_fewest }

// `par` is as it was saved. Judging a hundred chambers would be slow, so that waits for `open`.
pub data Label { name: Name, par: Int }
pub Label is Json

pub type Library { pub readonly labels: Map<Layout, Label> = Map() }
pub Library is Json

pub fn Library.new() -> Library { Library {} }

// The label of the chamber whose best and run are saved under this key, if it's here.
pub fn Library.label_at(self, key: Str) -> Label? {
  (layout, par) = try built.from_key(key)
  label = try @labels.get(layout)
  if label.par == par { label } else { none }
}

// The keys of the sixteen and of the days' floors are plain words, so they serve as names too.
pub fn Library.name_of(self, chamber: Chamber) -> Text {
  @label_at(chamber.key)?.name else chamber.key
}

// Saving the same layout again only renames it.
pub fn Library.save(edit self, chamber: Built, name: Name) {
  claim @labels.get(chamber.layout) == Label { name, par: chamber.par }
  claim keeps_others(old self, self, chamber.layout)

  @labels[chamber.layout] = Label { name, par: chamber.par }
}

// A chamber that's here already keeps the player's own name.
pub fn Library.receive(edit self, chamber: Built, name: Name) {
  spec kept = if (old @labels).get(chamber.layout) is some(own) { own.name } else { name }
  claim @labels.get(chamber.layout) == Label { name: kept, par: chamber.par }
  claim keeps_others(old self, self, chamber.layout)

  @save(chamber, copy @labels.get(chamber.layout)?.name else name)
}

pub fn Library.remove(edit self, layout: Layout) {
  claim not @labels.has(layout) and keeps_others(old self, self, layout)

  @labels.retain((other, _) => other != layout)
}

pub fn Library.merged(base: Library, own: Library, newest: Library) -> Library {
  Library { labels: merged_map(base.labels, own.labels, newest.labels) }
}

spec fn keeps_others(before: Library, after: Library, layout: Layout) -> Bool {
  every other: Layout {
    other == layout or after.labels.get(other) == before.labels.get(other)
  }
}

// The chamber to play. It's none if it isn't here, or was saved with a par that isn't its own.
pub fn Library.open(self, layout: Layout) -> Chamber? {
  claim if result is some(chamber) {
    chamber.start == layout.room() and is_fewest(chamber.start, chamber.par)
  }

  label = try @labels.get(layout)
  chamber = try Built.of(layout)
  if chamber.par == label.par { chamber.chamber() } else { none }
}

// Each chamber is saved as a line by itself, so that no damage to one can spoil another.
pub fn Library.to_text(self) -> Text { @labels.map(line_of).join("\n") }

// A line that can't be read, or whose checksum is wrong, is dropped.
pub fn Library.from_text(text: Str) -> Library {
  Library { labels: Map.of(text.lines().filter_map(read_line), entry => entry) }
}

fn line_of(layout: Layout, label: Label) -> Text {
  entry = "{label.par} {link.write(Design { name: label.name, layout })}"
  "{entry} {crc.crc32(0, entry)}"
}

fn read_line(line: Str) -> (Layout, Label)? {
  [par, fragment, _] = line.split(' ').list() else return none
  design = try link.read(fragment)
  label = Label { name: design.name, par: try par.to_int() }
  if line_of(design.layout, label) == line { (design.layout, label) } else { none }
}
