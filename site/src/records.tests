// What the page makes of the records that it finds in the browser.
import random
import test_tabs { BrowserTab, css }
import ./helpers/player { heading, open_game, press_arrows, score }
import ./rules/temple { chambers }

with test_tabs

fn open_with(records: Str) -> BrowserTab {
  tab = open_game()
  tab.store(:local, "records", records, is_heard: false)
  tab.reload()
  tab
}

fn stars(tab: BrowserTab) -> Text {
  tab.press("c")
  total = tab.texts(css(".atlas header p"))[0]
  tab.press("escape")
  total
}

fn is_told(tab: BrowserTab) -> Bool {
  tab.has_text(css("body"), "Some saved records couldn't be used.")
}

test "one bad record leaves the others their stars, and the page says so once" {
  tab = open_with(
    `{"best":{"The First Step":4,"Two Slopes":"x","Counterweight":8},"last_entered":""}`
  )
  expect stars(tab) == "6 of 48 stars" and is_told(tab)
  tab.reload()
  expect stars(tab) == "6 of 48 stars" and not is_told(tab)
}

test "a best that's under par is dropped, so that a real one can take its place" {
  tab = open_with(`{"best":{"The First Step":1,"Two Slopes":9},"last_entered":""}`)
  expect stars(tab) == "2 of 48 stars"
  press_arrows(tab, "eeww")
  expect score(tab) == ["4", "4", "4"] and stars(tab) == "5 of 48 stars"
}

const not_whole = [`"x"`, `"40"`, "40.5", "null", "true", "[40]", `{"steps":40}`]

test "whatever is saved for the other chambers, each shows its own best if that's a good one" {
  set_time_limit(120s)
  var rng = random.new(each(0..8))
  var entries = List<Text>(), shown = List<Text>(), has_bad = false
  for chamber in chambers {
    best = chamber.par + [-100, -1, 0, 0, 1, 5000][rng.below(6)]
    is_whole = rng.below(4) > 0
    value = if is_whole { "{best}" } else { not_whole[rng.below(not_whole.size)] }
    entries.push("\"{chamber.key}\":{value}")
    is_good = is_whole and best >= chamber.par
    shown.push(if is_good { "Best {best}, par {chamber.par}" } else { "Par {chamber.par}" })
    has_bad = has_bad or not is_good
  }

  rng.shuffle(edit entries)
  tab = open_with(`{"last_entered":"Two Slopes","best":{` + entries.join(",") + "}}")
  for is_first in [true, false] {
    expect heading(tab) == "Two Slopes"
    tab.press("c")
    expect tab.texts(css(".doors small")) == shown and is_told(tab) == (is_first and has_bad)
    tab.reload()
  }
}

test "the page says so once when no records can be read, and keeps their text" {
  tab = open_with("not what was saved")
  expect stars(tab) == "0 of 48 stars" and is_told(tab)
  expect tab.stored(:local, "records.unread") == "not what was saved"
  tab.reload()
  expect not is_told(tab)
}

test "it says nothing to a new player, or to one whose records are good" {
  expect not is_told(open_game())
  tab = open_with(`{"best":{"The First Step":4,"The Floor of 2027-01-08":19},"last_entered":""}`)
  expect stars(tab) == "3 of 48 stars" and not is_told(tab)
}

test "a record that goes bad while the page is open is told of by the save that drops it" {
  tab = open_game()
  tab.store(:local, "records", `{"best":{"Two Slopes":8,"Counterweight":1}}`)
  press_arrows(tab, "eeww")
  expect stars(tab) == "6 of 48 stars" and is_told(tab)
  tab.reload()
  expect stars(tab) == "6 of 48 stars" and not is_told(tab)
}

test "it's said just once even if the good records can't be saved" {
  tab = open_game()
  tab.store(:local, "records", `{"best":{"Two Slopes":8,"Counterweight":1}}`)
  tab.set_storage_full(true)
  tab.reload()
  press_arrows(tab, "eeww")
  expect stars(tab) == "6 of 48 stars" and tab.count(css(".message")) == 1
}
