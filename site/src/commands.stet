// What the keys do, and which dialog is open.
import widgets/shortcuts { Command }
import ./draft
import ./edit_input
import ./game
import ./rules/grid { Heading }
import ./sound
import ./travel

pub type Sheet = atlas | help
pub type Order = walk(Heading) | undo | restart | hint | mute | open(Sheet) | try_draft | end_trial

pub const commands: List<Command<Order>> = [
  Command { id: Order.walk(:north), label: "Step north", keys: "up" },
  Command { id: Order.walk(:east), label: "Step east", keys: "right" },
  Command { id: Order.walk(:south), label: "Step south", keys: "down" },
  Command { id: Order.walk(:west), label: "Step west", keys: "left" },
  Command { id: Order.undo, label: "Undo", keys: "z" },
  Command { id: Order.restart, label: "Restart", keys: "r" },
  Command { id: Order.hint, label: "Hint", keys: "h" },
  Command { id: Order.open(:atlas), label: "Choose a chamber", keys: "c" },
  Command { id: Order.mute, label: "Sound on or off", keys: "m" },
  Command { id: Order.open(:help), label: "How to play", keys: "?" },
]

// These work too, but the help leaves them out of its list.
const spare_keys: List<Command<Order>> = [
  Command { id: Order.walk(:north), label: "Step north", keys: "w" },
  Command { id: Order.walk(:east), label: "Step east", keys: "d" },
  Command { id: Order.walk(:south), label: "Step south", keys: "s" },
  Command { id: Order.walk(:west), label: "Step west", keys: "a" },
  Command { id: Order.undo, label: "Undo", keys: "mod+z" },
]

// The workshop has its own uses for the others.
const workshop_keys: List<Command<Order>> = commands.filter(it => it.id is :open(_))
  + [Command { id: Order.try_draft, label: "Try it", keys: "t" }]

const trial_keys: List<Command<Order>> = commands
  + spare_keys
  + [Command { id: Order.end_trial, label: "Back to the workshop", keys: "b" }]

var listener = shortcuts.Listener()
pub var sheet: Sheet? = none

pub fn open(sheet: Sheet) { @sheet = sheet }

pub fn close() { @sheet = none }

pub fn press(event: KeyEvent) {
  if travel.is_in_workshop { edit_input.press_key(event) }
  playing_keys = if game.is_trial { trial_keys } else { commands + spare_keys }
  order = @listener.press(event, if travel.is_in_workshop { workshop_keys } else { playing_keys })
    else return
  match order {
    :walk(heading) => game.take_step(heading)
    :undo => game.undo()
    :restart => game.restart()
    :hint => game.ask_for_hint()
    :mute => sound.toggle()
    :open(sheet) => open(sheet)
    :try_draft => draft.try_out()
    :end_trial => game.end_trial()
  }
}
