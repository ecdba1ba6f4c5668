// Which bests are saved, and what the page makes of those that it finds in the browser.
import random
import test_tabs { BrowserTab, css, role }
import time { Date }
import ./helpers/floors { moon_floor, posted_floor, saved_line }
import ./helpers/player {
  address_of, choose, delete, heading, my_chambers, open_game, press_arrows, score, steps_taken,
  walk,
}
import ./helpers/saved { stored }
import ./rules/daily
import ./rules/solver
import ./rules/temple { chambers }

with test_tabs

fn open_with(records: Str) -> BrowserTab {
  tab = open_game()
  tab.store(:local, "records", records, is_heard: false)
  tab.reload()
  tab
}

fn stars(tab: BrowserTab) -> Text {
  tab.press("c")
  total = tab.texts(css(".atlas header p"))[0]
  tab.press("escape")
  total
}

fn is_told(tab: BrowserTab) -> Bool {
  tab.has_text(css("body"), "Some saved records couldn't be used.")
}

test "the best run is kept through a worse one and a reload, and the atlas adds up the stars" {
  set_time_limit(120s)
  tab = open_game()
  walk(tab, "seewwn")
  expect score(tab) == ["6", "4", "6"]
  tab.click("Play again")
  walk(tab, "ewseewwn")
  expect score(tab) == ["8", "4", "6"]

  // This run is saved, though the page is reloaded before its door is seen to open.
  choose(tab, "2. Two Slopes")
  press_arrows(tab, "ssnwween")
  tab.reload()
  expect tab.is_visible("Two Slopes") and score(tab) == ["0", "8", "8"]

  tab.press("c")
  expect tab.is_visible("5 of 48 stars")
  expect tab.texts(css(".doors small"))[..3] == ["Best 6, par 4", "Best 8, par 8", "Par 8"]
  expect tab.count(role(:img, "2 of 3 stars")) == 1 and tab.count(role(:img, "3 of 3 stars")) == 1
}

test "what's saved is the steps that stand after undos and restarts, and only once a door opens" {
  tab = open_game()
  press_arrows(tab, "see")
  tab.press("r")
  press_arrows(tab, "eesn")
  tab.press("z")
  tab.press("z")
  press_arrows(tab, "wsw")
  expect tab.stored(:local, "records") is none
  press_arrows(tab, "n")
  expect tab.stored(:local, "records") == `{"best":{"The First Step":6},"last_entered":""}`

  // The run can still be taken back and improved.
  for _ in 0..3 { tab.press("z") }
  press_arrows(tab, "w")
  expect tab.stored(:local, "records") == `{"best":{"The First Step":4},"last_entered":""}`
}

test "two tabs don't lose each other's records" {
  set_time_limit(120s)
  (first, second) = (open_game(), open_game())
  choose(second, "2. Two Slopes")
  press_arrows(first, "eew")
  press_arrows(second, "ssnwween")
  press_arrows(first, "w")
  expect first.is_visible("The First Step")
  second.press("c")
  expect second.is_visible("6 of 48 stars")
}

test "today's floor can be finished, and is recorded apart from the temple's stars" {
  set_time_limit(120s)
  tab = open_game()
  choose(tab, "2. Two Slopes")
  choose(tab, "Today's floor")
  name = heading(tab)
  date = Date.parse(name.strip_prefix("The Floor of ") else "") else panic("it has no date")
  way = solver.solve(daily.chamber_on(date).start) else panic("it can't be solved")
  walk(tab, way.map(heading => heading.name.first_bytes(1)).join(""))
  tab.click("All chambers")
  expect tab.is_visible("You've opened it in {way.size} steps.") and tab.is_visible("0 of 48 stars")

  tab.reload()
  expect tab.is_visible(name) and steps_taken(tab) == "0"
}

test "a chamber that couldn't be saved is saved with the best that's won once there's room" {
  set_time_limit(120s)
  tab = open_game()
  tab.set_storage_full(true)
  tab.visit(address_of("Moon", moon_floor()))
  press_arrows(tab, "eew")
  tab.set_storage_full(false)
  tab.store(:local, "chambers", saved_line("Post", posted_floor(), 6), is_heard: each(true, false))
  tab.store(:local, "records", `{"best":{"Two Slopes":8,"Counterweight":1}}`)
  press_arrows(tab, "w")
  expect tab.is_visible("Some saved records couldn't be used.")
  tab.reload()
  expect my_chambers(tab) == ["Post Par 6", "Moon Best 4, par 4"]
  expect stored(tab).has_best("Two Slopes", 8)
}

test "a best that couldn't be saved doesn't outlive its chamber's deletion in another tab" {
  set_time_limit(120s)
  tab = open_game(address: address_of("Moon", moon_floor()))
  tab.set_storage_full(true)
  tab.visit(address_of("Post", posted_floor()))
  tab.visit(address_of("Moon", moon_floor()))
  press_arrows(tab, "eeww")
  tab.set_storage_full(false)
  delete(open_game(), "Moon")
  tab.press("z")
  expect heading(tab) == "The First Step" and tab.count(role(:alert)) == 0
  tab.reload()
  tab.visit(address_of("Moon", moon_floor()))
  expect my_chambers(tab) == ["Post Par 6", "Moon Par 4"]
}

test "one bad record leaves the others their stars, and the page says so once" {
  tab = open_with(
    `{"best":{"The First Step":4,"Two Slopes":"x","Counterweight":8},"last_entered":""}`
  )
  expect stars(tab) == "6 of 48 stars" and is_told(tab)
  tab.reload()
  expect stars(tab) == "6 of 48 stars" and not is_told(tab)
}

test "a best that's under par is dropped, so that a real one can take its place" {
  tab = open_with(`{"best":{"The First Step":1,"Two Slopes":9},"last_entered":""}`)
  expect stars(tab) == "2 of 48 stars"
  press_arrows(tab, "eeww")
  expect score(tab) == ["4", "4", "4"] and stars(tab) == "5 of 48 stars"
}

const not_whole = [`"x"`, `"40"`, "40.5", "null", "true", "[40]", `{"steps":40}`]

test "whatever is saved for the other chambers, each shows its own best if that's a good one" {
  set_time_limit(120s)
  var rng = random.new(each(0..8))
  var entries = List<Text>(), shown = List<Text>(), has_bad = false
  for chamber in chambers {
    best = chamber.par + [-100, -1, 0, 0, 1, 5000][rng.below(6)]
    is_whole = rng.below(4) > 0
    value = if is_whole { "{best}" } else { not_whole[rng.below(not_whole.size)] }
    entries.push("\"{chamber.key}\":{value}")
    is_good = is_whole and best >= chamber.par
    shown.push(if is_good { "Best {best}, par {chamber.par}" } else { "Par {chamber.par}" })
    has_bad = has_bad or not is_good
  }

  rng.shuffle(edit entries)
  tab = open_with(`{"last_entered":"Two Slopes","best":{` + entries.join(",") + "}}")
  for is_first in [true, false] {
    expect heading(tab) == "Two Slopes"
    tab.press("c")
    expect tab.texts(css(".doors small")) == shown and is_told(tab) == (is_first and has_bad)
    tab.reload()
  }
}

test "the page says so once when no records can be read, and keeps their text" {
  tab = open_with("not what was saved")
  expect stars(tab) == "0 of 48 stars" and is_told(tab)
  expect tab.stored(:local, "records.unread") == "not what was saved"
  tab.reload()
  expect not is_told(tab)
}

test "records that can't be read start the game afresh" {
  tab = open_game()
  tab.store(:local, "records", "not what was saved")
  tab.reload()
  walk(tab, "eeww")
  expect score(tab) == ["4", "4", "4"]
}

test "it says nothing to a new player, or to one whose records are good" {
  expect not is_told(open_game())
  tab = open_with(`{"best":{"The First Step":4,"The Floor of 2027-01-08":19},"last_entered":""}`)
  expect stars(tab) == "3 of 48 stars" and not is_told(tab)
}

test "a record that goes bad while the page is open is told of by the save that drops it" {
  tab = open_game()
  tab.store(:local, "records", `{"best":{"Two Slopes":8,"Counterweight":1}}`)
  press_arrows(tab, "eeww")
  expect stars(tab) == "6 of 48 stars" and is_told(tab)
  tab.reload()
  expect stars(tab) == "6 of 48 stars" and not is_told(tab)
}

test "it's said just once even if the good records can't be saved" {
  tab = open_game()
  tab.store(:local, "records", `{"best":{"Two Slopes":8,"Counterweight":1}}`)
  tab.set_storage_full(true)
  tab.reload()
  press_arrows(tab, "eeww")
  expect stars(tab) == "6 of 48 stars" and tab.count(css(".message")) == 1
}
