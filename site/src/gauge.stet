// A plumb bob seen from above, which shows the two sums against the marks that matter.
import ./rules/balance { Lean, door_mark }

const mark_radius = 30.0

pub view Gauge(lean: Lean, threshold: Int) {
  live x = offset(lean.east, threshold)
  live y = -offset(lean.north, threshold)
  live door = offset(door_mark, threshold)

  <svg class="gauge" viewBox="-66 -66 132 132" aria-hidden="true">
    <rect class="tipping" x="-54" y="-54" width="108" height="108" rx="8"/>
    <Square class="threshold" radius={mark_radius}/>
    <path class="axes" d="M-54 0H54M0-54V54"/>
    <Square class="level" radius={@door}/>
    <text y="-60">"N"</text>
    <text x="61">"E"</text>
    <text y="61">"S"</text>
    <text x="-61">"W"</text>
    <circle
      class="bob"
      class.past={not lean.is_within(threshold)}
      r="4.5"
      style.translate="{@x}px {@y}px"
    />
  </svg>
}

view Square(radius: F64, ...rect) {
  <rect x={-radius} y={-radius} width={2.0 * radius} height={2.0 * radius} .../>
}

// The scale is even up to the mark. Past it, the bob jumps clear of the line and then slows, so
// that it never leaves the dial.
fn offset(sum: Int, threshold: Int) -> F64 {
  excess = F64(sum.abs() - threshold)
  if excess <= 0.0 { return mark_radius * F64(sum) / F64(threshold) }
  distance = mark_radius + 5.0 + 14.0 * excess / (excess + 8.0)
  if sum < 0 { -distance } else { distance }
}

expect offset(-3, 6) == -15.0 and offset(6, 6) == 30.0
expect offset(7, 6) > 35.0 and offset(-100, 6) > -49.0
