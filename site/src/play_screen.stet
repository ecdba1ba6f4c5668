// What the page shows while a chamber or a trial is being played.
import icons { Icon }
import ./game
import ./gauge { Gauge }
import ./ledger { Ledger }
import ./notice { Notice }
import ./progress
import ./rules/balance { door_mark }
import ./rules/room { Room }
import ./rules/temple { chambers }
import ./stage { Stage }
import ./victory { Victory }
import ./words

// About this many wide letters or emoji fill a line on a small phone. There, a built chamber's name
// that's longer is set in smaller type, so that it takes less of the floor's height.
const characters_in_line = 12

pub view PlayScreen() {
  if game.is_trial { <TrialBrief/> } else { <Brief/> }
  <div class="stage">
    <Stage/>
    <Notice/>
    if game.is_won { <Victory/> }
  </div>
  <Tools/>
  <Balance room={game.shown}/>
}

view Brief() {
  <section class="brief" class.long={game.is_built and game.name.char_count() > characters_in_line}>
    if game.number is some(number) { <p class="eyebrow">"Chamber {number} of {chambers.size}"</p> }
    if game.is_built { <p class="eyebrow">"My chambers"</p> }
    <h2>{game.name}</h2>
    <p class="advice">{game.chamber.advice}</p>
  </section>
}

// This leaves out the draft's name, which may be empty or of any length.
view TrialBrief() {
  <section class="brief">
    <p class="eyebrow">"Workshop"</p>
    <h2>"Trial of your draft"</h2>
    <p class="advice">"Nothing is saved yet. Open the door, and that run counts when you save."</p>
  </section>
}

view Tools() {
  <section class="tools">
    <dl class="score">
      <div><dt>"Steps"</dt><dd>{game.attempt.steps}</dd></div>
      <div><dt>"Par"</dt><dd>{game.chamber.par}</dd></div>
      if not game.is_trial and progress.records.best.get(game.chamber.key) is some(best) {
        <div><dt>"Your best"</dt><dd>{best}</dd></div>
      }
    </dl>
    if game.is_trial {
      <button
        class="back"
        data-tip="End the trial"
        data-tip-keys="B"
        data-tip-side="top"
        on.click={game.end_trial()}
      >
        "Back to the workshop"
      </button>
    }
    <div class="buttons">
      <button
        disabled={not game.can_undo}
        data-tip="Take back a step"
        data-tip-keys="Z"
        on.click={game.undo()}
      >
        <Icon name={icons.undo_2}/>"Undo"
      </button>
      <button
        disabled={game.attempt.steps == 0}
        data-tip="Begin this chamber again"
        data-tip-keys="R"
        on.click={game.restart()}
      >
        <Icon name={icons.rotate_ccw}/>"Restart"
      </button>
      <button
        disabled={game.attempt.room.is_door_open()}
        data-tip="Show the way to the next slide"
        data-tip-keys="H"
        on.click={game.ask_for_hint()}
      >
        <Icon name={icons.lightbulb}/>"Hint"
      </button>
    </div>
  </section>
}

view Balance(room: Room) {
  <section class="balance" aria-label="The balance">
    <Gauge lean={room.lean()} threshold={room.floor.threshold}/>
    <div class="reading">
      <p role="status">
        <strong class.past={not room.lean().is_within(room.floor.threshold)}>
          {words.tilt(room)}
        </strong>
        <span>{words.goal(room)}</span>
      </p>
      <ul class="marks">
        <li class="threshold">"Stones slide past ±{room.floor.threshold}"</li>
        <li class="level">"Level is within ±{door_mark}"</li>
      </ul>
    </div>
    <Ledger room={room}/>
  </section>
}
