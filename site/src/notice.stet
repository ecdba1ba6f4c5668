// The strip under the floor, which says how to begin, gives a hint or says that there's no way on.
import ./game
import ./rules/hint { Hint }
import ./words

pub view Notice() {
  <div class="notice" role="status">
    if game.shown_hint is some(hint) {
      <HintNotice hint={hint}/>
    } else if game.number == 1 and game.attempt.steps == 0 {
      <p>"Walk with the arrow keys, or click or tap a tile."</p>
    }
  </div>
}

view HintNotice(hint: Hint) {
  match hint {
    :go(steps, to_door) => <p>
      "Go {words.directions(steps)}. The door is {to_door.with_noun("step", "steps")} away."
    </p>
    :dead_end => {
      <p>"The door can't be opened from here."</p>
      <button class="primary small" on.click={game.rewind()}>"Rewind to where it can"</button>
    }
  }
}
