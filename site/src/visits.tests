// Plays at random in two tabs, and compares each with a plain account of what the player left.
import random
import test_tabs { BrowserTab }
import ./helpers/player { choose, heading, open_game, press_arrows, scene, steps_taken }
import ./rules/grid { Heading }
import ./rules/model { World, world_of }
import ./rules/temple { chambers }

with test_tabs

// A chamber's index, and the steps of each run that Undo can reach. The last is being played.
data Visit { chamber: Int, trail: List<List<Heading>> }

fn Visit.steps(self) -> List<Heading> { @trail[@trail.size - 1] }

fn Visit.world(self) -> World {
  var world = world_of(chambers[@chamber].start)
  for heading in @steps() {
    world = world.moments(heading).last() else panic("it's blocked")
  }

  world
}

fn come_back(chamber: Int, steps: [Heading]) -> Visit {
  Visit { chamber, trail: List.filled_by(steps.size + 1, count => steps[..count].list()) }
}

fn place(at: (Int, Int)) -> Text {
  across = if at.0 == 0 { "" } else if at.0 > 0 { "{at.0} east" } else { "{-at.0} west" }
  along = if at.1 == 0 { "" } else if at.1 > 0 { "{at.1} north" } else { "{-at.1} south" }
  if at == (0, 0) { "the pivot" } else { "{across} {along}".trim() }
}

fn expect_shown(tab: BrowserTab, visit: Visit) {
  expect heading(tab) == chambers[visit.chamber].key
  expect steps_taken(tab) == "{visit.steps().size}"
  expect tab.is_enabled("Undo") == (visit.trail.size > 1)
}

// This is only looked at on coming back, when nothing is moving. Each chamber here has one stone.
fn expect_room(tab: BrowserTab, world: World) {
  (stone, shown) = (world.blocks[0], scene(tab))
  state = if stone.at == stone.home { "locked at" } else { "at" }
  expect shown.starts_with("You are at {place(world.explorer)}.")
  expect shown.contains(" is {state} {place(stone.at)}")
}

test "however a player comes and goes, each chamber has the run that changed last" {
  set_time_limit(120s)
  var rng = random.new(each(0..6))
  tabs = [open_game(), open_game()]
  var visits = [come_back(0, []), come_back(0, [])]
  var left = List.filled(3, List<Heading>()), last_entered = 0
  for _ in 0..60 {
    which = rng.below(2)
    tab = tabs[which]
    edit visit = visits[which]
    was = copy visit
    match rng.below(12) {
      0 => {
        tab.reload()
        visit = come_back(last_entered, left[last_entered])
        expect_room(tab, visit.world())
      }
      1..=3 => {
        last_entered = rng.below(3)
        choose(tab, "{last_entered + 1}. {chambers[last_entered].key}")
        if last_entered != visit.chamber {
          visit = come_back(last_entered, left[last_entered])
          expect_room(tab, visit.world())
        } else if visit.world().is_won() {
          visit.trail.push([])
          left[visit.chamber] = []
        }
      }
      action => {
        if action == 4 {
          tab.press("r")
          if not visit.steps().is_empty() { visit.trail.push([]) }
        } else if action <= 6 {
          tab.press("z")
          if visit.trail.size > 1 { visit.trail.pop() }
        } else {
          heading = Heading.all[rng.below(4)]
          press_arrows(tab, heading.name.first_bytes(1))
          if not was.world().is_won() and not was.world().moments(heading).is_empty() {
            visit.trail.push(was.steps() + [heading])
          }
        }

        if visit != was {
          left[visit.chamber] = if visit.world().is_won() { [] } else { visit.steps() }
        }
      }
    }

    expect_shown(tab, visit)
  }
}
