// What's remembered between visits.
import json { Json }
import ./run { Run }
import ./score
import ./temple { Chamber, chambers }

// Both fields know a chamber by its name. `best` has the fewest steps that have opened each door.
pub type Records { pub readonly best: Map<Text, Int> = Map(), last_entered: Text = "" }
  claim every method except [add] { identical(@best, old @best) }

pub Records is Json

pub fn Records.new() -> Records { Records {} }

// This takes the whole run, so that a record is always a count of steps that opened that door.
pub fn Records.add(edit self, run: Run) {
  spec name = run.chamber.name
  spec steps = run.attempt.steps
  proved require run.attempt.room.is_solved()
  claim @best.get(name) == min(steps, (old @best).get(name) else steps)

  // No run, however poor, costs the player a record that they already had.
  claim every other, record in old @best { @best.get(other) is some(now) and now <= record }

  // Nor does it improve or invent the record of any other chamber.
  claim every other: Text { other == name or @best.get(other) == (old @best).get(other) }
  claim @last_entered == old @last_entered

  best = @best.get(run.chamber.name) else run.attempt.steps
  @best[run.chamber.name] = min(run.attempt.steps, best)
}

pub fn Records.enter(edit self, name: Str) { @last_entered = name }

// A chamber that hasn't been finished has none.
pub fn Records.stars(self, chamber: Chamber) -> Int {
  claim result
    == if @best.get(chamber.name) is some(steps) { score.stars(steps, chamber.par) } else { 0 }

  @best.get(chamber.name).map(steps => score.stars(steps, chamber.par)) else 0
}

pub fn Records.total_stars(self) -> Int { chambers.sum(chamber => @stars(chamber)) }

pub fn Records.resume(self) -> Chamber {
  chambers.first_where(chamber => chamber.name == @last_entered) else chambers[0]
}
