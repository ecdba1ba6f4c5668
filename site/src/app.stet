// A puzzle in which the explorer's weight tips a temple floor, and slides its stones into place.
import icons { Icon }
import locale
import router
import widgets/dialog
import widgets/tooltips
import ./atlas { Atlas }
import ./bookmark
import ./commands
import ./draft
import ./failed_save
import ./game
import ./gauge { Gauge }
import ./help { Help }
import ./ledger { Ledger }
import ./messages { Messages }
import ./notice { Notice }
import ./progress
import ./rules/balance { door_mark }
import ./rules/daily
import ./rules/room { Room }
import ./rules/temple { chambers }
import ./sharing
import ./sound
import ./stage { Stage }
import ./stray_input
import ./travel
import ./victory { Victory }
import ./words
import ./workshop { Workshop }

// Nothing else writes to the browser's storage. What these write there is only tested.
claim never uses Storage.set except [
  bookmark.note_arrival,
  bookmark.note_entry,
  progress.tidy_up,
  progress.note_run,
  progress.note_finish,
  progress.note_built,
  progress.note_received,
  progress.open_built,
  progress.delete,
  travel.go_to_workshop,
  travel.leave_workshop,
  draft.commit,
  draft.take_back,
  sound.toggle,
]

// Only saving a draft or opening a link adds to "My chambers".
claim never uses progress.note_built except [draft.save_and_play]
claim never uses progress.note_received except [sharing.open_link]

// A trial's run is only credited to a chamber that has just been saved.
claim before game.credit_trials(saved) { progress.note_built(chamber: saved) returned _ }

claim before progress.delete(_, _) { dialog.confirm returned true }

// A page can stay open for days, so a day's floor goes by the date at the moment that it's chosen.
claim before daily.chamber_on(date) { locale.local_date returned some(date) }

task follow_links {
  restart on router.fragment()

  if not router.fragment().is_empty() { sharing.open_link() }
}

view Page() {
  <main
    class="temple dark"
    class.workshop={travel.is_in_workshop}
    on.keydown={commands.press(event)}
    on.mount={stray_input.listen()}
  >
    <Masthead/>
    if travel.is_in_workshop { <Workshop/> } else { <Game/> }
    <Messages/>
    if commands.sheet == :atlas { <Atlas on.close={commands.close()}/> }
    if commands.sheet == :help { <Help on.close={commands.close()}/> }
    <dialog.ConfirmDialog/>
    <tooltips.Tooltips/>
  </main>
}

view Game() {
  if game.is_trial { <TrialBrief/> } else { <Brief/> }
  <div class="stage">
    <Stage/>
    <Notice/>
    if game.is_won { <Victory/> }
  </div>
  <Tools/>
  <Balance room={game.shown}/>
}

view Masthead() {
  <header class="masthead">
    <h1>"The Floor on a Pivot"</h1>
    <button
      class="ghost icon"
      aria-label="Chambers"
      data-tip="Chambers"
      data-tip-keys="C"
      on.click={commands.open(:atlas)}
    >
      <Icon name={icons.layout_grid}/>
    </button>
    <button
      class="ghost icon"
      aria-label={if sound.is_muted { "Turn sound on" } else { "Turn sound off" }}
      data-tip="Sound"
      data-tip-keys="M"
      on.click={sound.toggle()}
    >
      <Icon name={if sound.is_muted { icons.volume_x } else { icons.volume_2 }}/>
    </button>
    <button
      class="ghost icon"
      aria-label="How to play"
      data-tip="How to play"
      data-tip-keys="?"
      on.click={commands.open(:help)}
    >
      <Icon name={icons.circle_question_mark}/>
    </button>
  </header>
}

view Brief() {
  <section class="brief" class.long={game.is_built and game.title.char_count() > 12}>
    if game.number is some(number) { <p class="eyebrow">"Chamber {number} of {chambers.size}"</p> }
    if game.is_built { <p class="eyebrow">"My chambers"</p> }
    <h2>{game.title}</h2>
    <p class="advice">{game.chamber.advice}</p>
  </section>
}

// This leaves out the draft's name, which may be empty or of any length.
view TrialBrief() {
  <section class="brief">
    <p class="eyebrow">"Workshop"</p>
    <h2>"Trial of your draft"</h2>
    <p class="advice">"Nothing is saved yet. Open the door, and that run counts when you save."</p>
  </section>
}

view Tools() {
  <section class="tools">
    <dl class="score">
      <div><dt>"Steps"</dt><dd>{game.attempt.steps}</dd></div>
      <div><dt>"Par"</dt><dd>{game.chamber.par}</dd></div>
      if not game.is_trial and progress.records.best.get(game.chamber.name) is some(best) {
        <div><dt>"Your best"</dt><dd>{best}</dd></div>
      }
    </dl>
    if game.is_trial {
      <button
        class="back"
        data-tip="End the trial"
        data-tip-keys="B"
        data-tip-side="top"
        on.click={game.end_trial()}
      >
        "Back to the workshop"
      </button>
    }
    <div class="buttons">
      <button
        disabled={not game.can_undo}
        data-tip="Take back a step"
        data-tip-keys="Z"
        on.click={game.undo()}
      >
        <Icon name={icons.undo_2}/>"Undo"
      </button>
      <button
        disabled={game.attempt.steps == 0}
        data-tip="Begin this chamber again"
        data-tip-keys="R"
        on.click={game.restart()}
      >
        <Icon name={icons.rotate_ccw}/>"Restart"
      </button>
      <button
        disabled={game.attempt.room.is_door_open()}
        data-tip="Show the way to the next slide"
        data-tip-keys="H"
        on.click={game.ask_for_hint()}
      >
        <Icon name={icons.lightbulb}/>"Hint"
      </button>
    </div>
  </section>
}

view Balance(room: Room) {
  <section class="balance" aria-label="The balance">
    <Gauge lean={room.lean()} threshold={room.floor.threshold}/>
    <div class="reading">
      <p role="status">
        <strong class.past={not room.lean().is_within(room.floor.threshold)}>
          {words.tilt(room)}
        </strong>
        <span>{words.goal(room)}</span>
      </p>
      <ul class="marks">
        <li class="threshold">"Stones slide past ±{room.floor.threshold}"</li>
        <li class="level">"Level is within ±{door_mark}"</li>
      </ul>
    </div>
    <Ledger room={room}/>
  </section>
}
