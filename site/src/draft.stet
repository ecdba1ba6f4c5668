// The chamber that's being built. Every change to it goes through this file.
import json { Json }
import storage
import worker
import extra/undo
import ./game
import ./progress
import ./rules/built { Built }
import ./rules/layout { Layout, LayoutThreshold, LayoutRadius }
import ./rules/link { Name }
import ./rules/room { Room }
import ./rules/verdict { Verdict, judge }
import ./travel

// The name is as it's been typed, so it may be too long or too short to save.
data Draft { name: Text, layout: Layout }
Draft is Json

fn empty_draft() -> Draft { Draft { name: "My chamber", layout: Layout() } }

// Tabs share the draft, so an undo after another tab's edit would erase that edit.
live slot =
  storage.slot("draft", empty_draft(), shows_notice: false, on.outside_change: @history.clear())

var history = undo.History<Draft>.new()

// Whether the last edit was to the name, since typing one counts as a single edit.
var is_naming = false

pub live name = @slot.value.name
pub live valid_name = Name.of(@name)
pub live layout = @slot.value.layout
pub live can_undo = @history.can_undo()
pub live is_unsaved = @slot.has_failed

// A verdict is kept with its layout, so that it can never be shown for another.
var judged: (Layout, Verdict)? = none

pub live ruling: Verdict? = if @judged is some((about, it)) and about == @layout {
  it
} else {
  none
}

task judge_the_draft {
  run while travel.is_in_workshop
  restart on @layout

  about = copy @layout
  @judged = (about, await worker.run(() => judge(about)) else judge(about))
}

pub fn start_empty() { commit(empty_draft()) }

pub fn start_from(name: Str, room: Room) {
  copied = Layout.copy_of(room) else panic("every chamber has one thing to a tile")
  commit(Draft { name, layout: copied })
}

pub fn set_layout(layout: Layout) { commit(Draft { name: @name, layout }) }

pub fn set_threshold(threshold: LayoutThreshold) {
  var changed = copy @layout
  changed.threshold = threshold
  set_layout(changed)
}

// Returns false if something would be left outside.
pub fn resize(radius: LayoutRadius) -> Bool {
  var changed = copy @layout
  if not changed.resize(radius) { return false }
  set_layout(changed)
  true
}

pub fn set_name(name: Str) { commit(Draft { name, layout: @layout }, is_typed: true) }

fn commit(next: Draft, is_typed: Bool = false) {
  if next == @slot.value { return }
  if not (is_typed and @is_naming and @can_undo) { @history.record(@slot.value) }
  @is_naming = is_typed
  @slot.set(next)
}

pub fn take_back() {
  @is_naming = false
  var now = copy @slot.value
  if @history.undo(edit now) { @slot.set(now) }
}

pub live is_ready = @ruling is some(:ready(_))
pub live can_save = @valid_name is not none and @is_ready

pub fn try_out() {
  claim before game.begin_trial(chamber) { chamber.layout == old @layout }
  claim never uses Storage.set

  if not @is_ready { return }
  chamber = Built.of(@layout) else return
  game.begin_trial(chamber)
}

pub fn save_and_play() {
  chosen = copy @valid_name else return
  chamber = Built.of(@layout) else return
  progress.note_built(chamber, chosen)
  game.credit_trials(chamber)
  travel.go_to(chamber.chamber())
}
