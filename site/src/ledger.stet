// The table that shows how the two sums are worked out.
import fields
import icons { Icon }
import extra/data_table
import ./rules/balance { explorer_weight, leverage }
import ./rules/grid { Tile }
import ./rules/room { Room }
import ./rules/stone { Symbol }
import ./scene/color { outline_of }
import ./words { signed }

data Line { name: Text, east: Text, north: Text }
Line is fields.Fields

fn weigh(name: Str, weight: Int, tile: Tile) -> Line {
  share = leverage(weight, tile)
  Line {
    name,
    east: "{weight} × {signed(tile.east)} = {signed(share.east)}",
    north: "{weight} × {signed(tile.north)} = {signed(share.north)}",
  }
}

fn lines_of(room: Room) -> List<Line> {
  var lines: List<Line> = [weigh("You", explorer_weight, room.explorer)]
  for stone in room.stones {
    lines.push(weigh(stone.symbol.label, stone.symbol.weight, stone.tile))
  }

  lines.push(Line { name: "Sum", east: signed(room.lean().east), north: signed(room.lean().north) })
  lines
}

pub view Ledger(room: Room) {
  live columns = [
    data_table.column("name", "Weight × tiles", sortable: false),
    data_table.column("east", "East", sortable: false, numeric: true),
    data_table.column("north", "North", sortable: false, numeric: true),
  ]
  live lines = lines_of(room)
  live table = data_table.table(@lines, line => line.name, @columns)

  <data_table.Table table={@table} label="The balance" cards={false} class="ledger">
    view cell(line, field) {
      if field == "name" {
        <Name name={line.name} room={room}/>
      } else {
        "{@table.cell_text(line, field)}"
      }
    }
  </data_table.Table>
}

view Name(name: Str, room: Room) {
  <span class="name">
    if room.stones.first_where(stone => stone.symbol.label == name) is some(stone) {
      <Glyph symbol={stone.symbol}/>
      {name}
      if stone.is_locked() { <Icon name={icons.lock} aria-label="locked"/> }
    } else {
      <Icon name={if name == "You" { icons.footprints } else { icons.sigma }}/>
      {name}
    }
  </span>
}

pub view Glyph(symbol: Symbol) {
  <svg class="glyph {symbol.name}" viewBox="-12 -12 24 24" aria-hidden="true">
    <path d={outline_of(symbol)}/>
  </svg>
}
