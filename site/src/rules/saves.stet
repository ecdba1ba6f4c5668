// How a tab whose saves have failed catches up with what other tabs have saved since. Throughout,
// `base` is what was stored when the save failed, `own` is what this tab has, and `newest` is
// what's stored now.
import ./built
import ./library { Library }
import ./records { Records }
import ./shelf { Shelf }

pub data Saves { library: Library, records: Records, shelf: Shelf }

pub fn Saves.merged(base: Saves, take own: Saves, newest: Saves) -> Saves {
  claim if newest == base { result == old own }

  // Catching up costs the player no chamber, best or run that's stored, or any new name for one.
  claim if newest != base {
    every layout, label in newest.library.labels {
      result.library.labels.get(layout) is some(kept)
        and (kept == label or base.library.labels.get(layout) == label)
    }
  }

  claim if newest != base {
    every key, best in newest.records.best {
      result.records.best.get(key) is some(kept) and kept <= best
    }
  }

  claim if newest != base {
    every key: Text { result.shelf.has(key) or not newest.shelf.has(key) }
  }

  // Nor does it bring back a chamber that another tab has deleted.
  claim if newest != base {
    every layout, _ in base.library.labels {
      newest.library.labels.has(layout) or not result.library.labels.has(layout)
    }
  }

  // A chamber that couldn't be saved is still there.
  claim every layout, _ in (old own).library.labels {
    base.library.labels.has(layout) or result.library.labels.has(layout)
  }

  if newest == base { return own }
  for layout, label in base.library.labels {
    if newest.library.labels.has(layout) { continue }
    key = built.key_of(layout, label.par)
    own.records.forget(key)
    own.shelf.forget(key)
  }

  Saves {
    library: Library.merged(base.library, own.library, newest.library),
    records: Records.merged(base.records, own.records, newest.records),
    shelf: Shelf.merged(base.shelf, own.shelf, newest.shelf),
  }
}

// This tab's entries go only where no other tab has made a change. What it has removed stays, since
// another tab may have been using that.
pub fn merged_map<K: Key + Copy, V: Equal + Copy>(
  base: Map<K, V>,
  own: Map<K, V>,
  newest: Map<K, V>,
) -> Map<K, V> {
  claim every key: K {
    result.get(key)
      == if own.has(key) and newest.get(key) == base.get(key) {
        own.get(key)
      } else {
        newest.get(key)
      }
  }

  var merged = copy newest
  for key, value in own {
    if newest.get(key) == base.get(key) { merged[key] = value }
  }

  merged
}
