// The card that appears when the door opens.
import icons { Icon }
import ./commands
import ./game
import ./rules/score
import ./rules/temple { chambers }

pub view Victory() {
  live steps = game.attempt.steps
  live par = game.chamber.par

  <section class="victory" aria-label="The door is open">
    <Stars count={score.stars(@steps, @par)}/>
    <h2>
      if game.number == chambers.size { "The last door opens" } else { "The door opens" }
    </h2>
    <p>
      if @steps <= @par {
        "{@steps} steps. Nobody could take fewer."
      } else {
        "{@steps} steps. It can be done in {@par}."
      }
    </p>
    <div class="row">
      <button on.click={game.restart()}>"Play again"</button>
      if game.is_trial {
        <button class="primary" autofocus on.click={game.end_trial()}>
          "Back to the workshop"
        </button>
      } else if game.next_chamber is some(next) {
        <button class="primary" autofocus on.click={game.enter(next)}>"Next chamber"</button>
      } else {
        <button class="primary" autofocus on.click={commands.open(:atlas)}>"All chambers"</button>
      }
    </div>
  </section>
}

pub view Stars(count: Int) {
  <span class="stars" role="img" aria-label="{count} of 3 stars">
    for star in 1..=3 { <Icon name={icons.star} class.earned={star <= count}/> }
  </span>
}
