// Puts the picture of a room together.
import ../rules/route { Route }
import ../rules/stone { Symbol }
import ./brush { Brush }
import ./door
import ./explorer
import ./forecast
import ./lens { Place, center_of }
import ./pieces
import ./playback { Playback }
import ./slab

type Figure = post | stone(index: Int) | walker | token(Symbol)

// `seconds` only makes the flames flicker.
pub fn draw(chamber: Brush, playback: Playback, route: Route?, seconds: F64) {
  on_floor = Brush { ..chamber, lens: chamber.lens.on(playback.room.floor, playback.tilt) }
  door.draw(chamber, playback, seconds)
  slab.draw(on_floor, playback.room)
  for stone in playback.room.stones { slab.draw_carving(on_floor, stone.symbol, stone.carving) }
  if route is some(planned) { forecast.draw_trails(on_floor, planned) }
  draw_figures(on_floor, playback, route, playback.explorer_place())
  for effect in playback.effects { effect.draw(on_floor, playback.age) }
  door.draw_daylight(chamber, playback.opening)
}

pub fn draw_figures(brush: Brush, playback: Playback, route: Route?, feet: Place) {
  room = playback.room
  var figures: List<(Place, Figure)> = [(feet, :walker)]
  for tile in room.floor.posts { figures.push((center_of(tile), :post)) }
  for index in 0..room.stones.size { figures.push((playback.stone_place(index), :stone(index))) }

  // The tokens are added last, since one stone often stops where another is now.
  if route is some(planned) {
    for stone in planned.end().stones {
      if not room.stones.has(stone) { figures.push((center_of(stone.tile), :token(stone.symbol))) }
    }
  }

  // Far things are drawn first, so that near ones cover them.
  figures.sort_with((a, b) => a.0.north > b.0.north)
  for (place, figure) in figures {
    match figure {
      :post => pieces.draw_post(brush, place)
      :stone(index) => {
        pieces.draw_stone(brush, room.stones[index].symbol, place, playback.looks_locked(index))
      }
      :token(symbol) => forecast.draw_token(brush, symbol, place)
      :walker => explorer.draw(brush, place, playback.facing, playback.stride())
    }
  }
}
