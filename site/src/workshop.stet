// Where a player builds a chamber. It takes the game's place on the page.
import browser
import ./draft
import ./game
import ./ledger { Ledger }
import ./scene/lens { Lens }
import ./scene/sketch { Sketch }
import ./stage
import ./words { signed }

pub view Workshop() {
  live room = draft.layout.room()

  <section class="brief">
    <h2>"Workshop"</h2>
    <dl class="score">
      <Sum label="East" sum={@room.lean().east}/>
      <Sum label="North" sum={@room.lean().north}/>
    </dl>
  </section>
  <div class="stage">
    <canvas
      id="draft"
      role="img"
      aria-label={words.describe_draft(draft.layout)}
      on.mount={await paint(element)}
    ></canvas>
  </div>
  <section class="tools">
    <Buttons/>
  </section>
  <section class="settings">
    <Ledger room={@room}/>
    <button on.click={draft.set_open(false)}>"Back to {game.title}"</button>
  </section>
}

view Sum(label: Str, sum: Int) {
  <div><dt>{label}</dt><dd class.past={sum.abs() > draft.layout.threshold}>{signed(sum)}</dd></div>
}

view Buttons() {
  <div class="buttons">
    <button disabled={not draft.can_undo} on.click={draft.take_back()}>"Undo"</button>
    <button data-tip="Start from an empty floor" on.click={draft.start_empty()}>"Empty"</button>
    <button
      data-tip="Start from a copy of {game.title}"
      on.click={draft.start_from(game.title, game.chamber.start)}
    >
      "Copy chamber"
    </button>
  </div>
}

fn paint(canvas: HTMLCanvasElement) {
  pen = canvas.get_context("2d") else return
  var painted: (Lens, Sketch)? = none
  loop {
    lens = sketch.lens_for(F64(canvas.client_width), F64(canvas.client_height))
    scene = Sketch { layout: draft.layout }
    if painted != (lens, scene) { scene.draw(stage.wipe(canvas, pen, lens)) }
    painted = (lens, scene)
    _ = await Window.next_frame()
  }
}
