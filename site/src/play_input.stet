// Playing with a mouse or a finger. A tap walks to a tile, and a swipe takes one step.
import extra/gestures
import ./game
import ./rules/grid { Heading }
import ./scene/lens { Pixel }
import ./stray_input

// A drag has to cover this many pixels to count as a swipe.
const shortest_swipe = 24.0

var pointers = gestures.Pointers.new()

// How far the press has been dragged. It's none when there's no press, or after a pinch.
var dragged: Pixel? = none

pub fn press(event: PointerEvent) {
  if event.button != 0 { return }
  @pointers.press(event)
  @dragged = if @pointers.count() == 1 { Pixel { x: 0.0, y: 0.0 } } else { none }
}

pub fn move(event: PointerEvent) {
  if @pointers.move(event) is some(motion) {
    @dragged = @dragged.map(so_far => Pixel { x: so_far.x + motion.dx, y: so_far.y + motion.dy })
  }

  if not event.touch { game.aim_at(position_of(event)) }
}

pub fn lift(event: PointerEvent) {
  were_down = @pointers.count()
  @pointers.lift(event)

  // This finger went down on a floor that has since been left.
  if @pointers.count() == were_down { return }
  drag = @dragged.take() else return
  if max(drag.x.abs(), drag.y.abs()) >= shortest_swipe {
    game.take_step(heading_of(drag))
  } else if not stray_input.is_stray {
    game.walk_toward(position_of(event))
  }
}

pub fn cancel(event: PointerEvent) {
  @pointers.cancel(event)
  @dragged = none
}

// A canvas that has gone never hears its fingers lift.
pub fn drop_press() { (@pointers, @dragged) = (gestures.Pointers.new(), none) }

fn position_of(event: PointerEvent) -> Pixel { Pixel { x: event.x, y: event.y } }

fn heading_of(drag: Pixel) -> Heading {
  if drag.x.abs() > drag.y.abs() {
    return if drag.x > 0.0 { :east } else { :west }
  }

  if drag.y > 0.0 { :south } else { :north }
}
