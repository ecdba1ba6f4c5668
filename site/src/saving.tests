// What's saved, and what the player is told, when the browser's storage is full for a while.
import test_tabs { BrowserTab, role }
import ./player { open_game, press_arrows }
import ./rules/layout { Layout, Mark, moon_floor }
import ./rules/library { posted_floor }
import ./sharing { address_of, my_chambers }

with test_tabs

// Whether the page says that something couldn't be saved. If so, that's dismissed.
fn was_told(tab: BrowserTab) -> Bool {
  if tab.count(role(:alert)) == 0 { return false }
  expect tab.texts(role(:alert)) == ["Your changes couldn't be saved on this device. Dismiss"]
  tab.click("Dismiss")
  expect tab.count(role(:alert)) == 0
  true
}

fn moon_floor_at(threshold: Mark) -> Layout {
  var layout = moon_floor()
  layout.threshold = threshold
  layout
}

test "each chamber and best that can't be saved is told of, though the last was dismissed" {
  set_time_limit(120s)
  tab = open_game()
  tab.set_storage_full(true)
  tab.visit(address_of("Moon", moon_floor()))
  expect was_told(tab)
  tab.visit(address_of("Post", posted_floor()))
  expect was_told(tab)
  press_arrows(tab, "seeww")
  expect not was_told(tab)
  press_arrows(tab, "n")
  expect was_told(tab)
}

test "once there's room, a tab saves again, and keeps what another tab saved meanwhile" {
  set_time_limit(120s)
  tab = open_game()
  tab.set_storage_full(true)
  tab.visit(address_of("Moon", moon_floor()))
  expect was_told(tab)
  tab.set_storage_full(false)
  _ = open_game(address: address_of("Post", posted_floor()))
  tab.visit(address_of("Low", moon_floor_at(2)))
  press_arrows(tab, "ew")
  expect not was_told(tab)
  tab.reload()
  expect my_chambers(tab) == ["Post Par 6", "Moon Par 4", "Low Best 2, par 2"]
}
