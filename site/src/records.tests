// What the page makes of the records that it finds in the browser.
import test_tabs { BrowserTab, css }
import ./player { open_game, press_arrows }

with test_tabs

fn open_with(records: Str) -> BrowserTab {
  tab = open_game()
  tab.store(:local, "records", records, is_heard: false)
  tab.reload()
  tab
}

fn stars(tab: BrowserTab) -> Text {
  tab.press("c")
  total = tab.texts(css(".atlas header p"))[0]
  tab.press("escape")
  total
}

fn is_told(tab: BrowserTab) -> Bool {
  tab.has_text(css("body"), "Some saved records couldn't be used.")
}

test "one bad record leaves the others their stars, and the page says so once" {
  tab = open_with(
    `{"best":{"The First Step":4,"Two Slopes":"x","Counterweight":8},"last_entered":""}`
  )
  expect stars(tab) == "6 of 48 stars" and is_told(tab)
  tab.reload()
  expect stars(tab) == "6 of 48 stars" and not is_told(tab)
}

test "a best that's under par is dropped, so that a real one can take its place" {
  tab = open_with(`{"best":{"The First Step":1,"Two Slopes":9},"last_entered":""}`)
  expect stars(tab) == "2 of 48 stars"
  press_arrows(tab, "eeww")
  expect tab.texts(css(".score dd")) == ["4", "4", "4"] and stars(tab) == "5 of 48 stars"
}
