// The chambers that players build. One is known to the game, the records and the shelf by a key
// that's made from its layout, so what a player calls it can never reach a best or a run.
import time { Date }
import ./daily
import ./layout { Layout }
import ./link
import ./temple { Chamber, chambers }
import ./verdict
import ./way { is_fewest }

// A layout that has been judged ready.
pub type Built { pub readonly layout: Layout, pub readonly par: Int }
  claim is_fewest(@layout.room(), @par)

pub fn Built.of(layout: Layout) -> Built? {
  claim (result is not none) == (verdict.judge(layout) is :ready(_))
  claim if result is some(built) { built.layout == layout }

  :ready(par) = verdict.judge(layout) else return none
  Built { layout, par }
}

pub fn Built.chamber(self) -> Chamber {
  claim is_fewest(result.start, result.par)
  claim result.start == @layout.room() and result.key == key_of(@layout, @par)

  unjudged(@layout, @par)
}

// This takes the par on trust, so it's only for showing in a list, and not for playing.
pub fn unjudged(layout: Layout, par: Int) -> Chamber {
  advice = "To send this chamber to a friend, copy its link from the list of chambers."
  Chamber { key: key_of(layout, par), advice, par, start: layout.room() }
}

// The par is in the key so that a saved best can be checked against it without a search.
pub fn key_of(layout: Layout, par: Int) -> Text {
  // So no two layouts share a key.
  claim from_key(result) == some((layout, par))

  code = link.code_of(layout)
  key = "Built {par} {code}"
  prove "{par} {code}".cut(' ') == ("{par}", some(code))
  key
}

// The layout and the par, or none for a key that isn't a built chamber's.
pub fn from_key(key: Str) -> (Layout, Int)? {
  (par, some(code)) = (try key.strip_prefix("Built ")).cut(' ') else return none
  (try link.layout_in(code), try par.to_int())
}

const is_temple_apart: Bool = chambers.all(chamber => from_key(chamber.key) is none)

// Nor does a built chamber share a key with one of the sixteen, or with a day's floor.
pub proof fn keys_are_apart(date: Date) {
  claim is_temple_apart and from_key(daily.key_on(date)) is none
}
