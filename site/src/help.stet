// The dialog that explains the game.
import icons { Icon }
import widgets/dialog
import widgets/shortcuts
import ./commands
import ./messages { Messages }
import ./rules/balance { door_mark, explorer_weight }

pub view Help(on.close) {
  <dialog.Dialog class="help" aria-label="How to play" on.close={on.close()}>
    <header>
      <h2>"How to play"</h2>
      <button class="ghost icon" aria-label="Close" on.click={on.close()}>
        <Icon name={icons.x}/>
      </button>
    </header>
    <Messages is_in_dialog/>
    <div class="columns">
      <div class="wide">
        <Rules/>
        <p class="muted">
          "Point at a tile to see what would happen, and click or tap it to walk there. A swipe "
          "takes one step. W, A, S and D work as the arrow keys do."
        </p>
      </div>
      <shortcuts.Sheet commands={commands.commands}/>
    </div>
  </dialog.Dialog>
}

view Rules() {
  <ol>
    <li>
      <b>"Your weight tips the floor. "</b>
      "You weigh {explorer_weight}, and each stone shows its own weight. Each weight is "
      "multiplied by its distance from the pivot, and they're added up, once to the east and "
      "once to the north. West and south count as negative."
    </li>
    <li>
      <b>"Past the mark, stones slide. "</b>
      "A sum that only reaches the mark holds. The orange line goes round the tiles where you "
      "can stand without tipping the floor, and it moves as the stones do."
    </li>
    <li>
      <b>"They slide until something stops them: "</b>
      "the rim, a post, another stone, or you. If both sums are past the mark, they take the "
      "steeper slope, and the other when they all jam. East or west wins a tie."
    </li>
    <li>
      <b>"A stone locks on its own symbol, "</b>
      "even in the middle of a slide. It never moves again, but it still counts."
    </li>
    <li>
      <b>"Lock them all, and level the floor. "</b>
      "The door opens when both sums are within ±{door_mark}. Par is the fewest steps that can "
      "do it, and earns three stars. Up to half as many again earns two."
    </li>
  </ol>
}
