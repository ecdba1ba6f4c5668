// Two tabs send, rename, play and delete chambers at random, beside a plain account of each one.
import random
import test_tabs { css }
import ./helpers/builder { open_workshop, verdict }
import ./helpers/floors { moon_floor, posted_floor, random_layout, saved_line }
import ./helpers/player {
  address_of, choose, heading, my_chambers, open_game, press_arrows, steps_taken,
}
import ./rules/built { Built }

with test_tabs

// The moon floor, or the one with a post, as the list should show it.
data Kept { which: Int, name: Text, best: Int? = none, steps: Int = 0 }

const pars = [4, 6]
const shortest_ways = ["eeww", "seewwn"]

fn Kept.shown(self) -> Text {
  par = pars[@which]
  score = if @best is some(best) { "Best {best}, par {par}" } else { "Par {par}" }
  if @steps == 0 { "{@name} {score}" } else { "{@name} {score} 1 step under way" }
}

test "no name, link or deletion in either tab moves a best or a run to another chamber" {
  set_time_limit(240s)
  var rng = random.new(each(0..4))
  tabs = [open_game(), open_game()]
  press_arrows(tabs[0], "eeww")
  choose(tabs[0], "2. Two Slopes")
  press_arrows(tabs[0], "s")

  var kept = List<Kept>()
  for _ in 0..10 {
    (tab, other) = if rng.below(2) == 0 { (tabs[0], tabs[1]) } else { (tabs[1], tabs[0]) }
    which = rng.below(2)
    name = ["The First Step", "Two Slopes", "Mine"][rng.below(3)]
    choose(tab, "2. Two Slopes")
    tab.visit(address_of(name, if which == 0 { moon_floor() } else { posted_floor() }))
    if not kept.any(it => it.which == which) { kept.push(Kept { which, name }) }
    at = kept.find_where(it => it.which == which) else panic("it was just added")
    expect heading(tab) == kept[at].name and steps_taken(tab) == "{kept[at].steps}"
    match rng.below(4) {
      0 => {
        tab.press("r")
        press_arrows(tab, shortest_ways[which])
        kept[at] = Kept { ..kept[at], best: pars[which], steps: 0 }
      }
      1 => {
        tab.press("r")
        press_arrows(tab, "s")
        kept[at].steps = 1
      }
      2 => {
        open_workshop(tab)
        tab.click("Copy chamber")
        tab.type("Name", name)
        expect verdict(tab).starts_with("Ready.")
        tab.click("Save and play")
        kept[at].name = name
      }
      else => {
        other.press("c")
        other.click(css(".my-chambers li:nth-child({at + 1}) [aria-label^=Delete]"))
        other.click(css(".confirm-buttons button", text: "Delete"))
        other.click("Close")
        kept.remove(at)
        expect heading(tab) == "Two Slopes"
      }
    }

    expect my_chambers(tab) == kept.map(it => it.shown())
  }

  fresh = open_game()
  expect my_chambers(fresh) == kept.map(it => it.shown())
  fresh.press("c")
  expect fresh.texts(css(".doors small"))[..2] == ["Best 4, par 4", "Par 8"]
  expect fresh.texts(css(".doors .under-way")) == ["1 step under way"]
}

test "a hundred chambers are all listed, and the last can be played" {
  set_time_limit(120s)
  var lines = List<Text>(), seed = 0
  while lines.size < 100 {
    layout = random_layout(seed, 2, 1)
    if Built.of(layout) is some(it) {
      lines.push(saved_line("Room {lines.size + 1}", layout, it.par))
    }

    seed += 1
  }

  tab = open_game()
  tab.store(:local, "chambers", lines.join("\n"))
  tab.reload()
  expect my_chambers(tab).size == 100
  choose(tab, "Room 100")
  tab.reload()
  expect heading(tab) == "Room 100"
}
