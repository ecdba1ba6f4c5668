// Puts the picture of a room together.
import ../rules/grid { Heading }
import ../rules/room { Room }
import ./brush { Brush }
import ./explorer
import ./lens { Place, Tilt, center_of }
import ./pieces
import ./slab

type Figure = post | stone(index: Int) | walker

pub fn draw(chamber: Brush, room: Room) {
  brush = Brush { ..chamber, lens: chamber.lens.on(room.floor, Tilt {}) }
  slab.draw(brush, room)

  var figures: List<(Place, Figure)> = [(center_of(room.explorer), :walker)]
  for tile in room.floor.posts { figures.push((center_of(tile), :post)) }
  for index, stone in room.stones { figures.push((center_of(stone.tile), :stone(index))) }

  // Far things are drawn first, so that near ones cover them.
  figures.sort_with((a, b) => a.0.north > b.0.north)
  for (place, figure) in figures {
    match figure {
      :post => pieces.draw_post(brush, place)
      :stone(index) => {
        stone = room.stones[index]
        pieces.draw_stone(brush, stone.symbol, place, stone.is_locked())
      }
      :walker => explorer.draw(brush, place, Heading.south, 0.0)
    }
  }
}
