// The chambers that players build. One is known to the game, the records and the shelf by a name
// that's made from its layout, so what a player calls it can never reach a best or a run.
import time { Date }
import ./daily
import ./layout { Layout }
import ./link
import ./temple { Chamber, chambers }
import ./verdict
import ./way { is_fewest }

// A layout that has been judged ready.
pub type Built { pub readonly layout: Layout, pub readonly par: Int }
  claim is_fewest(@layout.room(), @par)

pub fn Built.of(layout: Layout) -> Built? {
  claim (result is not none) == (verdict.judge(layout) is :ready(_))
  claim if result is some(built) { built.layout == layout }

  :ready(par) = verdict.judge(layout) else return none
  Built { layout, par }
}

pub fn Built.chamber(self) -> Chamber {
  claim is_fewest(result.start, result.par)
  claim result.start == @layout.room() and result.name == name_of(@layout, @par)

  unjudged(@layout, @par)
}

// This takes the par on trust, so it's only for showing in a list, and not for playing.
pub fn unjudged(layout: Layout, par: Int) -> Chamber {
  advice = "To send this chamber to a friend, copy its link from the list of chambers."
  Chamber { name: name_of(layout, par), advice, par, start: layout.room() }
}

// The par is in the name so that a saved best can be checked against it without a search.
pub fn name_of(layout: Layout, par: Int) -> Text {
  // So no two layouts share a name.
  claim named(result) == some((layout, par))

  code = link.code_of(layout)
  name = "Built {par} {code}"
  prove "{par} {code}".cut(' ') == ("{par}", some(code))
  name
}

// The layout and the par, or none for a name that isn't a built chamber's.
pub fn named(name: Str) -> (Layout, Int)? {
  (par, some(code)) = (try name.strip_prefix("Built ")).cut(' ') else return none
  (try link.layout_in(code), try par.to_int())
}

const is_temple_apart: Bool = chambers.all(chamber => named(chamber.name) is none)

// Nor does a built chamber share a name with one of the sixteen, or with a day's floor.
pub proof fn names_are_apart(date: Date) {
  claim is_temple_apart and named(daily.name_on(date)) is none
}
