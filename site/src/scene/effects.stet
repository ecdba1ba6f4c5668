// Dust and sparks. Each is drawn from its age alone, so it needs no state of its own.
import math { tau }
import ../rules/grid { Tile }
import ./brush { Brush }
import ./color { Color, daylight, noise, sandstone }
import ./lens { Place, center_of }

pub const effect_seconds = 0.7

pub type Kind = dust(strength: F64) | sparks(Color)

// `began` is the playback's age when it appeared.
pub data Effect { kind: Kind, tile: Tile, began: F64 }

pub fn Effect.draw(self, brush: Brush, now: F64) {
  share = min((now - @began) / effect_seconds, 1.0)
  spread = 1.0 - (1.0 - share).pow(3.0)
  center = center_of(@tile)
  match @kind {
    :dust(strength) => for index in 0..9 {
      size = (7.0 + 12.0 * spread) * (0.6 + noise(index, @tile.east))
      puff = center + outward(index, 9) * (0.42 + 0.3 * strength * spread)
      color = (sandstone * 1.15).css(alpha: 0.45 * strength * (1.0 - share))
      brush.facing(puff.raised(0.15 * spread), () => brush.oval(0.0, 0.0, size, size * 0.8, color))
    }
    :sparks(color) => {
      brush.outline(center.square(0.42 + 0.6 * spread), color.css(alpha: 1.0 - share), 0.08)
      for index in 0..14 {
        height = 0.4 + spread * (0.5 + noise(index, @tile.north))
        spark = (center + outward(index, 14) * (0.2 + 0.55 * spread)).raised(height)
        size = 5.0 * (1.0 - share)
        brush.facing(spark, () => brush.oval(0.0, 0.0, size, size, daylight.css()))
      }
    }
  }
}

// One of `count` directions, which are roughly evenly spaced.
fn outward(index: Int, count: Int) -> Place {
  angle = tau * (F64(index) + noise(index, count)) / F64(count)
  Place { east: angle.cos(), north: angle.sin() }
}
