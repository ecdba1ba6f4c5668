// Where a player builds a chamber. It takes the game's place on the page.
import browser
import icons { Icon }
import widgets/shortcuts
import ./draft
import ./edit_input { Tool }
import ./game
import ./ledger { Glyph, Ledger }
import ./rules/layout { LayoutRadius }
import ./rules/verdict { Range }
import ./scene/lens { Lens }
import ./scene/sketch { Sketch }
import ./stage
import ./travel
import ./words { signed }

live ranges: List<Range> = if draft.ruling is some(:impossible(:stranded(found))) {
  found
} else {
  []
}

pub view Workshop() {
  live room = draft.layout.room()

  <section class="brief">
    <h2>"Workshop"</h2>
    <dl class="score">
      <Sum label="East" sum={@room.lean().east}/>
      <Sum label="North" sum={@room.lean().north}/>
    </dl>
    <p class="remark" role="status">{edit_input.remark}</p>
  </section>
  <div class="stage">
    <canvas
      id="draft"
      role="application"
      tabindex="0"
      autofocus
      aria-label={words.describe_draft(draft.layout)}
      on.keydown.enter.prevent={edit_input.use_tool()}
      on.keydown.space.prevent={edit_input.use_tool()}
      on.pointerdown={edit_input.press(event)}
      on.pointermove={edit_input.point(event)}
      on.pointerup={edit_input.lift(event)}
      on.pointercancel={edit_input.drop_press()}
      on.mount={await paint(element)}
    ></canvas>
    if draft.layout.at(edit_input.cursor) is some(cell) {
      <p class="sr-only" role="status">
        "At {words.position(edit_input.cursor)} is {words.thing(cell)}."
      </p>
    }
    <Ruling/>
  </div>
  <section class="tools">
    <Palette/>
    <Buttons/>
  </section>
  <section class="settings">
    <Settings/>
    <Ledger room={@room}/>
    <p class="muted">
      "Tap a tile to use a tool, or drag something to move it. The arrow keys choose a tile, and "
      "Enter or a tool's own key uses the tool there. Z undoes, and T tries the draft."
    </p>
    <button on.click={travel.leave_workshop()}>"Back to {game.name}"</button>
  </section>
}

view Sum(label: Str, sum: Int) {
  <div><dt>{label}</dt><dd class.past={sum.abs() > draft.layout.threshold}>{signed(sum)}</dd></div>
}

view Ruling() {
  <div class="notice verdict" role="status">
    if draft.ruling is some(verdict) {
      (heading, reason) = words.ruling(verdict)
      <p><b class.ready={verdict is :ready(_)}>{heading}</b>" {reason}"</p>
      for range in @ranges key range.symbol { <span class="sr-only">{words.range(range)}</span> }
    } else {
      <p class="muted">"Working it out…"</p>
    }
  </div>
}

const radii: List<LayoutRadius> = [2, 3, 4]

view Settings() {
  var is_refused = false

  task forget_refusal {
    restart on draft.layout

    @is_refused = false
  }

  <div class="fields">
    <label class="name">
      "Name"
      <input
        value={draft.name}
        aria-invalid={draft.valid_name is none}
        on.input={draft.set_name(value)}
      />
    </label>
    <div class="field">
      "Width"
      <div class="segmented" role="group" aria-label="Width">
        for radius in radii {
          <button
            aria-label="{2 * radius + 1} wide"
            aria-pressed={radius == draft.layout.radius}
            on.click={@is_refused = not draft.resize(radius)}
          >
            "{2 * radius + 1}"
          </button>
        }
      </div>
    </div>
    <label>
      "Threshold"
      <select value={draft.layout.threshold} on.change={draft.set_threshold(value)}>
        for threshold in 2..=20 { <option value="{threshold}">"{threshold}"</option> }
      </select>
    </label>
  </div>
  if draft.valid_name is none {
    <p class="problem" role="alert">"A name needs 1 to 40 characters."</p>
  }
  if @is_refused {
    <p class="problem" role="alert">"It can't be narrowed while anything lies outside."</p>
  }
}

view Palette() {
  <div class="toolbox" role="group" aria-label="Tools">
    for tool in edit_input.tools key tool.keys {
      <button
        aria-label={tool.label}
        title={tool.label}
        aria-pressed={edit_input.tool == tool.id}
        on.click={edit_input.choose(tool.id)}
      >
        <Emblem tool={tool.id}/>
        <small>
          if tool.id is :place(:carving(_)) { "Carving" } else { {tool.label} }
        </small>
        <shortcuts.KeyCaps keys={tool.keys}/>
      </button>
    }
  </div>
}

view Emblem(tool: Tool) {
  match tool {
    :move => <Icon name={icons.move}/>
    :erase | :place(:bare) => <Icon name={icons.eraser}/>
    :place(:post) => <Icon name={icons.cylinder}/>
    :place(:explorer) => <Icon name={icons.footprints}/>
    :place(:stone(symbol)) => <span class="block {symbol.name}"><Glyph symbol={symbol}/></span>
    :place(:carving(symbol)) => <Glyph symbol={symbol}/>
  }
}

view Buttons() {
  <div class="buttons">
    <button disabled={not draft.can_undo} on.click={draft.take_back()}>"Undo"</button>
    <button title="Start from an empty floor" on.click={draft.start_empty()}>"Empty"</button>
    <button
      title="Start from a copy of {game.name}"
      on.click={draft.start_from(game.name, game.chamber.start)}
    >
      "Copy chamber"
    </button>
    <button title="Play it without saving" disabled={not draft.is_ready} on.click={draft.try_out()}>
      "Try it"
    </button>
    <button class="primary" disabled={not draft.can_save} on.click={draft.save_and_play()}>
      "Save and play"
    </button>
  </div>
}

fn paint(canvas: HTMLCanvasElement) {
  pen = canvas.get_context("2d") else return
  var painted: (Lens, Sketch)? = none
  loop {
    lens = sketch.lens_for(F64(canvas.client_width), F64(canvas.client_height))
    scene = Sketch {
      layout: draft.layout,
      cursor: edit_input.cursor,
      held: edit_input.held,
      ranges: @ranges,
    }

    if painted != (lens, scene) { scene.draw(stage.wipe(canvas, pen, lens)) }
    painted = (lens, scene)
    _ = await Window.next_frame()
  }
}
