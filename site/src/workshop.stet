// Where a player builds a chamber. It takes the game's place on the page.
import browser
import icons { Icon }
import widgets/shortcuts
import ./draft
import ./game
import ./hands { Tool }
import ./ledger { Glyph, Ledger }
import ./scene/lens { Lens }
import ./scene/sketch { Sketch }
import ./stage
import ./words { signed }

pub view Workshop() {
  live room = draft.layout.room()

  <section class="brief">
    <h2>"Workshop"</h2>
    <dl class="score">
      <Sum label="East" sum={@room.lean().east}/>
      <Sum label="North" sum={@room.lean().north}/>
    </dl>
    <p class="advice" role="status">{hands.advice}</p>
  </section>
  <div class="stage">
    <canvas
      id="draft"
      role="application"
      tabindex="0"
      autofocus
      aria-label={words.describe_draft(draft.layout)}
      on.keydown.enter.prevent={hands.use_tool()}
      on.keydown.space.prevent={hands.use_tool()}
      on.pointerdown={hands.press(event)}
      on.pointermove={hands.point(event)}
      on.pointerup={hands.lift(event)}
      on.pointercancel={hands.cancel()}
      on.mount={await paint(element)}
    ></canvas>
    if draft.layout.at(hands.cursor) is some(cell) {
      <p class="sr-only" role="status">"At {words.position(hands.cursor)} is {words.thing(cell)}."</p>
    }
  </div>
  <section class="tools">
    <Palette/>
    <Buttons/>
  </section>
  <section class="settings">
    <Ledger room={@room}/>
    <p class="muted">
      "Tap a tile to use a tool, or drag something to move it. The arrow keys choose a tile, and "
      "Enter or a tool's own key uses the tool there. Z undoes."
    </p>
    <button on.click={draft.set_open(false)}>"Back to {game.title}"</button>
  </section>
}

view Sum(label: Str, sum: Int) {
  <div><dt>{label}</dt><dd class.past={sum.abs() > draft.layout.threshold}>{signed(sum)}</dd></div>
}

view Palette() {
  <div class="toolbox" role="group" aria-label="Tools">
    for tool in hands.tools key tool.keys {
      <button
        aria-label={tool.label}
        title={tool.label}
        aria-pressed={hands.tool == tool.id}
        on.click={hands.choose(tool.id)}
      >
        <Emblem tool={tool.id}/>
        <small>if tool.id is :place(:carving(_)) { "Carving" } else { {tool.label} }</small>
        <shortcuts.KeyCaps keys={tool.keys}/>
      </button>
    }
  </div>
}

view Emblem(tool: Tool) {
  match tool {
    :move => <Icon name={icons.move}/>
    :erase | :place(:bare) => <Icon name={icons.eraser}/>
    :place(:post) => <Icon name={icons.cylinder}/>
    :place(:explorer) => <Icon name={icons.footprints}/>
    :place(:stone(symbol)) => <span class="block {symbol.name}"><Glyph symbol={symbol}/></span>
    :place(:carving(symbol)) => <Glyph symbol={symbol}/>
  }
}

view Buttons() {
  <div class="buttons">
    <button disabled={not draft.can_undo} on.click={draft.take_back()}>"Undo"</button>
    <button data-tip="Start from an empty floor" on.click={draft.start_empty()}>"Empty"</button>
    <button
      data-tip="Start from a copy of {game.title}"
      on.click={draft.start_from(game.title, game.chamber.start)}
    >
      "Copy chamber"
    </button>
  </div>
}

fn paint(canvas: HTMLCanvasElement) {
  pen = canvas.get_context("2d") else return
  var painted: (Lens, Sketch)? = none
  loop {
    lens = sketch.lens_for(F64(canvas.client_width), F64(canvas.client_height))
    scene = Sketch { layout: draft.layout, cursor: hands.cursor, held: hands.held }
    if painted != (lens, scene) { scene.draw(stage.wipe(canvas, pen, lens)) }
    painted = (lens, scene)
    _ = await Window.next_frame()
  }
}
