// A puzzle in which the explorer's weight tips a temple floor, and slides its stones into place.
import ./commands
import ./game
import ./gauge { Gauge }
import ./ledger { Ledger }
import ./rules/balance { door_mark }
import ./rules/room { Room }
import ./stage { Stage }
import ./words

view Page() {
  <main class="temple dark" on.keydown={commands.press(event)}>
    <header class="masthead"><h1>"The Floor on a Pivot"</h1></header>
    <Brief/>
    <div class="stage"><Stage/></div>
    <Balance room={game.shown}/>
  </main>
}

view Brief() {
  <section class="brief">
    <h2>{game.chamber.name}</h2>
    <p class="advice">{game.chamber.advice}</p>
    <dl class="score">
      <div><dt>"Steps"</dt><dd>{game.attempt.steps}</dd></div>
      <div><dt>"Fewest"</dt><dd>{game.chamber.par}</dd></div>
    </dl>
  </section>
}

view Balance(room: Room) {
  <section class="balance" aria-label="The balance">
    <Gauge lean={room.lean()} threshold={room.floor.threshold}/>
    <div class="reading">
      <p role="status">
        <strong class.past={not room.lean().is_within(room.floor.threshold)}>
          {words.tilt(room)}
        </strong>
        <span>{words.goal(room)}</span>
      </p>
      <ul class="marks">
        <li class="threshold">"Stones slide past ±{room.floor.threshold}"</li>
        <li class="level">"Level is within ±{door_mark}"</li>
      </ul>
    </div>
    <Ledger room={room}/>
  </section>
}
