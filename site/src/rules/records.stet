// What's remembered between visits.
import json { Json }
import ./score
import ./temple { Chamber, chambers }

// Both fields know a chamber by its name. `best` has the fewest steps that have opened each door.
pub data Records { best: Map<Text, Int> = Map(), last_entered: Text = "" }
pub Records is Json

pub fn Records.add(edit self, name: Str, steps: Int) {
  claim @best.get(name) == min(steps, (old @best).get(name) else steps)

  // No run, however poor, costs the player a record that they already had.
  claim every other, record in old @best { @best.get(other) is some(now) and now <= record }

  // Nor does it improve or invent the record of any other chamber.
  claim every other: Text { other == name or @best.get(other) == (old @best).get(other) }
  claim @last_entered == old @last_entered

  @best[name] = min(steps, @best.get(name) else steps)
}

// A chamber that hasn't been finished has none.
pub fn Records.stars(self, chamber: Chamber) -> Int {
  claim result
    == if @best.get(chamber.name) is some(steps) { score.stars(steps, chamber.par) } else { 0 }

  @best.get(chamber.name).map(steps => score.stars(steps, chamber.par)) else 0
}

pub fn Records.total_stars(self) -> Int { chambers.sum(chamber => @stars(chamber)) }

pub fn Records.resume(self) -> Chamber {
  chambers.first_where(chamber => chamber.name == @last_entered) else chambers[0]
}
