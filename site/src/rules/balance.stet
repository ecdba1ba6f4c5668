// The arithmetic of the pivot. It's all in whole numbers, so every sum is exact.
import ./grid { Heading, Tile }

pub const explorer_weight = 5

// The door needs both sums to be this close to zero. That's five values each, and a step changes a
// sum by five, so only one tile can ever balance a floor whose stones are locked.
pub const door_mark = 2

// A sum has to be greater than this for stones to slide. A floor that opens the door never tips.
pub type Threshold = Int where door_mark <= it

// A sum of weights times their distances from the pivot, along each of the floor's two axes.
pub data Lean { east: Int, north: Int }

// What one weight adds to the floor's lean.
pub fn leverage(weight: Int, tile: Tile) -> Lean {
  Lean { east: weight * tile.east, north: weight * tile.north }
}

// How hard the floor leans that way. It's negative if that way is uphill.
pub fn Lean.toward(self, heading: Heading) -> Int {
  claim result == @east * heading.eastward + @north * heading.northward

  match heading {
    :north => @north
    :east => @east
    :south => -@north
    :west => -@east
  }
}

pub fn Lean.is_within(self, mark: Int) -> Bool {
  claim result == (-mark <= @east <= mark and -mark <= @north <= mark)

  @east.abs() <= mark and @north.abs() <= mark
}

// The ways in which the floor is tipped past the threshold, with the steeper one first. If the two
// are equally steep, east or west comes first.
pub fn Lean.slopes(self, threshold: Threshold) -> List<Heading> {
  claim every heading: Heading { result.has(heading) == (@toward(heading) > threshold) }
  claim result.size <= 2
  claim if result.size == 2 { @toward(result[0]) >= @toward(result[1]) }
  claim if result.size == 2 and @east.abs() == @north.abs() { result[0] is :east | :west }

  across = if @east > 0 { Heading.east } else { Heading.west }
  along = if @north > 0 { Heading.north } else { Heading.south }
  (steeper, gentler) = if @north.abs() > @east.abs() { (along, across) } else { (across, along) }

  if @toward(gentler) > threshold { return [steeper, gentler] }
  if @toward(steeper) > threshold { return [steeper] }
  []
}
