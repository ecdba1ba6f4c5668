// The chamber that's being built. Every change to it goes through this file.
import json { Json }
import storage
import extra/undo
import ./rules/layout { Layout }
import ./rules/room { Room }

// The name is as it's been typed, so it may be too long or too short to save.
data Draft { name: Text, layout: Layout }
Draft is Json

fn empty_draft() -> Draft { Draft { name: "My chamber", layout: Layout() } }

// Tabs share the draft, so an undo after another tab's edit would erase that edit.
live slot = storage.slot("draft", empty_draft(), on.outside_change: @history.clear())
var history = undo.History<Draft>.new()

pub live name = @slot.value.name
pub live layout = @slot.value.layout
pub live can_undo = @history.can_undo()

// Whether this tab is in the workshop.
live open_slot = storage.slot("workshop", false, area: :session, shows_notice: false)
pub live is_open = @open_slot.value

pub fn set_open(is_open: Bool) { @open_slot.set(is_open) }

pub fn start_empty() { commit(empty_draft()) }

pub fn start_from(name: Str, room: Room) {
  copied = Layout.copy_of(room) else panic("every chamber has one thing to a tile")
  commit(Draft { name, layout: copied })
}

pub fn set_layout(layout: Layout) { commit(Draft { name: @name, layout }) }

fn commit(next: Draft) {
  if next == @slot.value { return }
  @history.record(@slot.value)
  @slot.set(next)
}

pub fn take_back() {
  var now = copy @slot.value
  if @history.undo(edit now) { @slot.set(now) }
}
