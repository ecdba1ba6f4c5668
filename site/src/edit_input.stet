// Editing the draft with a mouse, a finger or the keys.
import widgets/shortcuts { Command }
import ./draft
import ./rules/grid { Heading, Tile, pivot }
import ./rules/layout { Cell, Layout }
import ./rules/stone { Symbol }
import ./scene/lens { Pixel, Tilt }
import ./scene/sketch
import ./stray_input
import ./words

pub type Tool = move | erase | place(Cell)

pub const tools: List<Command<Tool>> = all_tools()

fn all_tools() -> List<Command<Tool>> {
  var all: List<Command<Tool>> = [
    Command { id: Tool.move, label: "Move", keys: "v" },
    Command { id: Tool.place(:post), label: "Post", keys: "o" },
  ]

  for symbol in Symbol.all {
    all.push(Command { id: :place(:stone(symbol)), label: symbol.label, keys: initial(symbol) })
  }

  all.push(Command { id: :erase, label: "Remove", keys: "x" })
  all.push(Command { id: :place(:explorer), label: "Start", keys: "y" })
  for symbol in Symbol.all {
    label = "{symbol.label} carving"
    all.push(Command { id: :place(:carving(symbol)), label, keys: "shift+{initial(symbol)}" })
  }

  all
}

fn initial(symbol: Symbol) -> Text { symbol.name.first_bytes(1) }

type Order = aim(Heading) | use(Tool) | undo | deselect

const orders: List<Command<Order>> = [
  Command { id: Order.aim(:north), label: "North", keys: "up" },
  Command { id: Order.aim(:east), label: "East", keys: "right" },
  Command { id: Order.aim(:south), label: "South", keys: "down" },
  Command { id: Order.aim(:west), label: "West", keys: "left" },
  Command { id: Order.use(:erase), label: "Remove", keys: "delete" },
  Command { id: Order.use(:erase), label: "Remove", keys: "backspace" },
  Command { id: Order.undo, label: "Undo", keys: "z" },
  Command { id: Order.undo, label: "Undo", keys: "mod+z" },
  Command { id: Order.deselect, label: "Deselect", keys: "escape" },
] + tools.map(it => Command { id: Order.use(it.id), label: it.label, keys: it.keys })

var listener = shortcuts.Listener()
pub var tool = Tool.move

// The floor may have been narrowed since the cursor last moved.
var aim = pivot
pub live cursor = if draft.layout.at(@aim) is none { pivot } else { @aim }

// Where a piece has been picked up, and why the last edit was refused.
pub var held: Tile? = none
var refusal: Text? = none

// The pointer that's down, and the tile where it went down.
var pressed: (Int, Tile)? = none

task follow_the_draft {
  restart on draft.layout

  deselect()
}

// What the workshop says about the tool, or about an edit that was refused.
pub live remark: Text = @refusal else match @tool {
  _ if @held is not none => "Choose a free tile to put it on."
  :move => "Choose something to move, or a tool below."
  :erase => "Choose something to remove."
  :place(cell) => "Choose a free tile for {words.thing(cell)}."
}

// Puts back what was picked up, and takes away any refusal.
fn deselect() { (@held, @refusal) = (none, none) }

pub fn choose(tool: Tool) {
  if tool != @tool { deselect() }
  @tool = tool
}

// Uses the tool at the cursor.
pub fn use_tool() {
  (tile, from) = (@cursor, copy @held)
  var layout = copy draft.layout
  cell = copy layout.at(tile) else panic("the cursor is on the floor")
  @refusal = none
  match @tool {
    :place(piece) => if not layout.place(tile, piece) { refuse(cell) }
    :erase => if not layout.remove(tile) and cell is :explorer {
      @refusal = "The start can be moved, but not removed."
    }
    :move => if from is some(start) and start != tile {
      if not layout.move(start, tile) { refuse(cell) }
    } else {
      @held = if from is none and cell is not :bare { tile } else { none }
    }
  }

  draft.set_layout(layout)
}

fn refuse(cell: Cell) { @refusal = "That tile already holds {words.thing(cell)}." }

// A tool's key chooses it and uses it.
pub fn press_key(event: KeyEvent) {
  order = @listener.press(event, orders) else return

  // Otherwise Enter would go to whichever button was pressed last.
  if order is :aim(_) | :use(_) { Window.focus("draft") }
  match order {
    :aim(heading) => if draft.layout.at(@cursor.next(heading)) is not none {
      @aim = @cursor.next(heading)
    }
    :use(chosen) => {
      choose(chosen)
      use_tool()
    }
    :undo => draft.take_back()
    :deselect => deselect()
  }
}

fn tile_under(event: PointerEvent) -> Tile? {
  floor = draft.layout.room().floor
  lens = sketch.lens_for(event.width, event.height).on(floor, Tilt {})
  lens.tile_at(floor, Pixel { x: event.x, y: event.y })
}

pub fn point(event: PointerEvent) {
  if tile_under(event) is some(tile) { @aim = tile }
}

pub fn press(event: PointerEvent) {
  if event.button != 0 or stray_input.is_stray { return }
  point(event)
  @pressed = tile_under(event).map(tile => (event.id, tile))
}

// A tap uses the tool. A drag moves what it began on, whatever the tool.
pub fn lift(event: PointerEvent) {
  (id, from) = @pressed.take() else return
  to = tile_under(event) else return
  if id != event.id { return }
  @aim = to
  if from == to { return use_tool() }

  var layout = copy draft.layout
  if layout.move(from, to) {
    draft.set_layout(layout)
  } else if layout.at(from) != Cell.bare and layout.at(to) is some(cell) {
    refuse(cell)
  }
}

pub fn drop_press() { @pressed = none }
