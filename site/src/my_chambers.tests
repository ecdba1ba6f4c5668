// Listing and deleting built chambers, each with its own best and run.
import random
import test_tabs { css, role }
import ./helpers/builder { open_workshop, verdict }
import ./helpers/floors {
  layout_of, moon_floor, moon_floor_at, posted_floor, random_layout, saved_line,
}
import ./helpers/player {
  address_of, choose, copy_link, delete, heading, my_chambers, odd_name, open_game, press_arrows,
  score, steps_taken,
}
import ./rules/built { Built }
import ./rules/temple { chambers }
import ./words

with test_tabs

test "the list has each built chamber, with its own stars and run, and a link that a friend can use" {
  set_time_limit(120s)
  tab = open_game(address: address_of("The First Step", moon_floor()))
  press_arrows(tab, "eweeww")
  tab.visit(address_of(odd_name, posted_floor()))
  press_arrows(tab, "s")
  expect my_chambers(tab) == ["The First Step Best 6, par 4", "{odd_name} Par 6 1 step under way"]
  tab.press("c")
  expect tab.is_visible("0 of 48 stars") and tab.count(role(:img, "2 of 3 stars")) == 1
  expect tab.texts(css("[aria-current=true] b")) == [odd_name]
  tab.click(css(".my-chambers b", text: "The First Step"))
  expect score(tab) == ["0", "4", "6"]

  friend = open_game(address: copy_link(tab, odd_name), browser: "friend")
  expect my_chambers(friend) == ["{odd_name} Par 6"] and heading(friend) == odd_name
  expect friend.attribute(css("#floor"), "aria-label") == words.describe(posted_floor().room())
}

test "a damaged chamber is dropped by itself, and one with a false par is never played" {
  tab = open_game()
  lines = [
    saved_line("Cut", layout_of(chambers[1].start), 8).first_bytes(60),
    saved_line("Good", posted_floor(), 6),
    saved_line("Forged", each(moon_floor(), moon_floor_at(8)), 5),
    saved_line("Changed", layout_of(chambers[2].start), 8).replace("8 ", "9 "),
  ]

  tab.store(:local, "chambers", lines.join("\n"))
  choose(tab, "Forged")
  expect tab.texts(css("dialog .message")) == ["A damaged chamber was dropped."]
  tab.press("escape")
  expect heading(tab) == "The First Step" and my_chambers(tab) == ["Good Par 6"]
}

test "deleting asks first, takes that best and run alone, and leaves for the last of the sixteen" {
  set_time_limit(120s)
  tab = open_game()
  press_arrows(tab, "eeww")
  choose(tab, "2. Two Slopes")
  press_arrows(tab, "s")
  for (name, layout, way) in [("Post", posted_floor(), "seewwn"), ("Moon", moon_floor(), "eeww")] {
    tab.visit(address_of(name, layout))
    press_arrows(tab, way)
    tab.press("r")
    press_arrows(tab, "s")
  }

  post: Text = "Post Best 6, par 6 1 step under way"
  delete(tab, "Moon", answer: "Cancel")
  expect my_chambers(tab) == [post, "Moon Best 4, par 4 1 step under way"]
  delete(tab, "Moon")
  expect heading(tab) == "Two Slopes" and steps_taken(tab) == "1"
  tab.reload()
  expect heading(tab) == "Two Slopes" and my_chambers(tab) == [post]

  tab.visit(address_of("Moon", moon_floor()))
  expect my_chambers(tab) == [post, "Moon Par 4"]
  choose(tab, "1. The First Step")
  expect score(tab) == ["0", "4", "4"]
}

test "a tab whose chamber is deleted elsewhere leaves it, and saves nothing more for it" {
  set_time_limit(120s)
  tab = open_game(address: address_of("Moon", moon_floor()))
  press_arrows(tab, "eew")
  if each(true, false) {
    delete(open_game(), "Moon")
  } else {
    // This tab was frozen, and so its last step comes before it hears.
    for key in ["chambers", "runs"] { tab.store(:local, key, "", is_heard: false) }
    press_arrows(tab, each("w", "s"))
  }

  expect heading(tab) == "The First Step" and steps_taken(tab) == "0"
  tab.visit(address_of("Moon", moon_floor()))
  expect my_chambers(tab) == ["Moon Par 4"]
}

// The moon floor, or the one with a post, as the list should show it.
data Kept { which: Int, name: Text, best: Int? = none, steps: Int = 0 }

const pars = [4, 6]
const shortest_ways = ["eeww", "seewwn"]

fn Kept.shown(self) -> Text {
  par = pars[@which]
  score = if @best is some(best) { "Best {best}, par {par}" } else { "Par {par}" }
  if @steps == 0 { "{@name} {score}" } else { "{@name} {score} 1 step under way" }
}

// Two tabs send, rename, play and delete chambers at random, beside a plain account of each one.
test "no name, link or deletion in either tab moves a best or a run to another chamber" {
  set_time_limit(240s)
  var rng = random.new(each(0..4))
  tabs = [open_game(), open_game()]
  press_arrows(tabs[0], "eeww")
  choose(tabs[0], "2. Two Slopes")
  press_arrows(tabs[0], "s")

  var kept = List<Kept>()
  for _ in 0..10 {
    (tab, other) = if rng.below(2) == 0 { (tabs[0], tabs[1]) } else { (tabs[1], tabs[0]) }
    which = rng.below(2)
    name = ["The First Step", "Two Slopes", "Mine"][rng.below(3)]
    choose(tab, "2. Two Slopes")
    tab.visit(address_of(name, if which == 0 { moon_floor() } else { posted_floor() }))
    if not kept.any(it => it.which == which) { kept.push(Kept { which, name }) }
    at = kept.find_where(it => it.which == which) else panic("it was just added")
    expect heading(tab) == kept[at].name and steps_taken(tab) == "{kept[at].steps}"
    match rng.below(4) {
      0 => {
        tab.press("r")
        press_arrows(tab, shortest_ways[which])
        kept[at] = Kept { ..kept[at], best: pars[which], steps: 0 }
      }
      1 => {
        tab.press("r")
        press_arrows(tab, "s")
        kept[at].steps = 1
      }
      2 => {
        open_workshop(tab)
        tab.click("Copy chamber")
        tab.type("Name", name)
        expect verdict(tab).starts_with("Ready.")
        tab.click("Save and play")
        kept[at].name = name
      }
      else => {
        other.press("c")
        other.click(css(".my-chambers li:nth-child({at + 1}) [aria-label^=Delete]"))
        other.click(css(".confirm-buttons button", text: "Delete"))
        other.click("Close")
        kept.remove(at)
        expect heading(tab) == "Two Slopes"
      }
    }

    expect my_chambers(tab) == kept.map(it => it.shown())
  }

  fresh = open_game()
  expect my_chambers(fresh) == kept.map(it => it.shown())
  fresh.press("c")
  expect fresh.texts(css(".doors small"))[..2] == ["Best 4, par 4", "Par 8"]
  expect fresh.texts(css(".doors .under-way")) == ["1 step under way"]
}

test "a hundred chambers are all listed, and the last can be played" {
  set_time_limit(120s)
  var lines = List<Text>(), seed = 0
  while lines.size < 100 {
    layout = random_layout(seed, 2, 1)
    if Built.of(layout) is some(it) {
      lines.push(saved_line("Room {lines.size + 1}", layout, it.par))
    }

    seed += 1
  }

  tab = open_game()
  tab.store(:local, "chambers", lines.join("\n"))
  tab.reload()
  expect my_chambers(tab).size == 100
  choose(tab, "Room 100")
  tab.reload()
  expect heading(tab) == "Room 100"
}
