// Helpers that read what the page has saved in the browser.
import test_tabs { BrowserTab }
import ../rules/library { Library }
import ../rules/records { Records }
import ../rules/shelf { Shelf }

// What a reload would find.
pub data Stored { library: Library, records: Records, shelf: Shelf }

pub fn stored(tab: BrowserTab) -> Stored {
  Stored {
    library: Library.from_text(tab.stored(:local, "chambers") else ""),
    records: Records.from_text(tab.stored(:local, "records") else "") else Records(),
    shelf: Shelf.from_text(tab.stored(:local, "runs") else ""),
  }
}

pub fn Stored.has_best(self, key: Str, steps: Int) -> Bool {
  @records.best.get(key) is some(best) and best <= steps
}

pub fn saved_count(tab: BrowserTab) -> Int { (tab.stored(:local, "chambers") else "").lines().size }
