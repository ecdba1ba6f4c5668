const level = Lens { width: 800.0, height: 800.0 }

test "north is up the screen, east is to the right, and far things are smaller" {
  middle = level.pixel(Place {})
  expect middle.x == 400.0
  expect level.pixel(Place { north: 1.0 }).y < middle.y
  expect level.pixel(Place { east: 1.0 }).x > middle.x
  expect level.scale_at(Place { north: 3.0 }) < level.scale_at(Place { north: -3.0 })
}

test "a tilt lowers one edge, raises the other, and leaves the pivot where it was" {
  tipped = Lens { ..level, tilt: Tilt { east: 0.1 } }
  expect tipped.pixel(Place { east: 4.0 }).y > level.pixel(Place { east: 4.0 }).y
  expect tipped.pixel(Place { east: -4.0 }).y < level.pixel(Place { east: -4.0 }).y
  expect tipped.pixel(Place {}) == level.pixel(Place {})
}

test "the whole floor fits on the canvas, whatever its shape" {
  (width, height) = each((360.0, 380.0), (360.0, 800.0), (1600.0, 500.0))
  for corner in Place {}.square(floor_reach) {
    pixel = Lens { width, height }.pixel(corner)
    expect 0.0 < pixel.x < width and 0.0 < pixel.y < height
  }
}

test "each tile is found where it's drawn, however the floor is tipped" {
  floor = Floor { radius: 4, threshold: 5, posts: [] }
  lens = level.on(floor, Tilt { east: each(-0.17, 0.0, 0.17), north: each(-0.17, 0.0, 0.17) })
  for tile in floor.tiles() {
    for place in center_of(tile).square(0.45) {
      expect lens.tile_at(floor, lens.pixel(place)) == tile
    }
  }

  expect lens.tile_at(floor, lens.pixel(Place { east: 4.6 })) is none
}
