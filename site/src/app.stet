// A puzzle in which the explorer's weight tips a temple floor, and slides its stones into place.
import icons { Icon }
import locale
import router
import widgets/dialog
import widgets/tooltips
import ./atlas { Atlas }
import ./bookmark
import ./commands
import ./draft
import ./failed_save
import ./game
import ./help { Help }
import ./messages { Messages }
import ./play_screen { PlayScreen }
import ./progress
import ./rules/daily
import ./sharing
import ./sound
import ./stray_input
import ./travel
import ./workshop { Workshop }

// Nothing else writes to the browser's storage. What these write there is only tested.
claim never uses Storage.set except [
  bookmark.note_arrival,
  bookmark.note_entry,
  progress.tidy_up,
  progress.note_run,
  progress.note_finish,
  progress.note_built,
  progress.note_received,
  progress.open_built,
  progress.delete,
  travel.go_to_workshop,
  travel.leave_workshop,
  draft.commit,
  draft.take_back,
  sound.toggle,
]

// Only saving a draft or opening a link adds to "My chambers".
claim never uses progress.note_built except [draft.save_and_play]
claim never uses progress.note_received except [sharing.open_link]

// A trial's run is only credited to a chamber that has just been saved.
claim before game.credit_trials(saved) { progress.note_built(chamber: saved) returned _ }

claim before progress.delete(_, _) { dialog.confirm returned true }

// A page can stay open for days, so a day's floor goes by the date at the moment that it's chosen.
claim before daily.chamber_on(date) { locale.local_date returned some(date) }

task follow_links {
  restart on router.fragment()

  if not router.fragment().is_empty() { sharing.open_link() }
}

view Page() {
  <main
    class="temple dark"
    class.workshop={travel.is_in_workshop}
    on.keydown={commands.press(event)}
    on.mount={stray_input.listen()}
  >
    <Masthead/>
    if travel.is_in_workshop { <Workshop/> } else { <PlayScreen/> }
    <Messages/>
    if commands.sheet == :atlas { <Atlas on.close={commands.close()}/> }
    if commands.sheet == :help { <Help on.close={commands.close()}/> }
    <dialog.ConfirmDialog/>
    <tooltips.Tooltips/>
  </main>
}

view Masthead() {
  <header class="masthead">
    <h1>"The Floor on a Pivot"</h1>
    <button
      class="ghost icon"
      aria-label="Chambers"
      data-tip="Chambers"
      data-tip-keys="C"
      on.click={commands.open(:atlas)}
    >
      <Icon name={icons.layout_grid}/>
    </button>
    <button
      class="ghost icon"
      aria-label={if sound.is_muted { "Turn sound on" } else { "Turn sound off" }}
      data-tip="Sound"
      data-tip-keys="M"
      on.click={sound.toggle()}
    >
      <Icon name={if sound.is_muted { icons.volume_x } else { icons.volume_2 }}/>
    </button>
    <button
      class="ghost icon"
      aria-label="How to play"
      data-tip="How to play"
      data-tip-keys="?"
      on.click={commands.open(:help)}
    >
      <Icon name={icons.circle_question_mark}/>
    </button>
  </header>
}
