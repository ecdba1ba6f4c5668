import test_tabs { css }
import ./helpers/player { open_game, walk }

with test_tabs

test "the ledger shows each product and both sums, before and after a stone locks" {
  tab = open_game()
  walk(tab, "se")
  expect tab.texts(css(".ledger td"))
    == ["You", "5 × 1 = 5", "5 × −1 = −5", "Moon", "1 × −2 = −2", "1 × 1 = 1", "Sum", "3", "−4"]
  expect tab.count(css(".ledger [aria-label=locked]")) == 0

  walk(tab, "e")
  expect tab.texts(css(".ledger td"))
    == ["You", "5 × 2 = 10", "5 × −1 = −5", "Moon", "1 × 1 = 1", "1 × 1 = 1", "Sum", "11", "−4"]
  expect tab.count(css(".ledger [aria-label=locked]")) == 1
}

test "the reading and the gauge follow the floor" {
  tab = open_game()
  reading = css(".reading p > *")
  expect tab.texts(css(".marks li")) == ["Stones slide past ±5", "Level is within ±2"]
  expect tab.texts(reading) == ["Level", "1 stone to lock."]

  walk(tab, "se")
  expect tab.texts(reading) == ["Leaning, but holding", "1 stone to lock."]
  expect tab.attribute(css(".bob"), "style") == "translate: 18px 24px;"
  expect tab.count(css(".bob.past")) == 0

  walk(tab, "es")
  expect tab.texts(reading) == ["Tipped east and south", "All locked. Now level the floor."]
  expect tab.count(css(".bob.past")) == 1

  walk(tab, "nnww")
  expect tab.texts(reading) == ["Level", "The door is open."]
}
