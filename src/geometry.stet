// Places on the world's grid, measured in chunks. x grows to the east, and z to the south.

// The files hold a coordinate in 32 bits.
pub type Coordinate = Int where -2_147_483_648 <= it <= 2_147_483_647

pub data Position { x: Coordinate, z: Coordinate }

pub Position is Ordered

pub Position is Shown {
  fn text(self) -> Text { "{@x},{@z}" }
}

pub Position is FromText {
  misfit = "must be a chunk's X,Z, such as -3,12"

  fn read(text: Str) -> Position? {
    (x, z) = text.cut(',')
    Position { x: try Coordinate.of(try x.to_int()), z: try Coordinate.of(try (try z).to_int()) }
  }
}

// A diagonal step counts as one, so the chunks within some distance form a square.
pub fn Position.distance(self, other: Position) -> Int {
  max((@x - other.x).abs(), (@z - other.z).abs())
}

// It includes its edges.
pub data Rectangle { low: Position, high: Position } where low.x <= high.x, low.z <= high.z

pub Rectangle is Shown {
  fn text(self) -> Text { "{@low} to {@high}" }
}

// Takes any two opposite corners.
pub fn Rectangle.new(a: Position, b: Position) -> Rectangle {
  claim every position: Position {
    result.has(position)
      == ((a.x <= position.x <= b.x or b.x <= position.x <= a.x)
        and (a.z <= position.z <= b.z or b.z <= position.z <= a.z))
  }

  Rectangle { low: a, high: a }.stretched_to(b)
}

pub fn Rectangle.stretched_to(self, position: Position) -> Rectangle {
  Rectangle {
    low: Position { x: min(@low.x, position.x), z: min(@low.z, position.z) },
    high: Position { x: max(@high.x, position.x), z: max(@high.z, position.z) },
  }
}

pub fn Rectangle.has(self, position: Position) -> Bool {
  @low.x <= position.x <= @high.x and @low.z <= position.z <= @high.z
}

pub fn Rectangle.overlaps(self, other: Rectangle) -> Bool {
  claim every position: Position {
    if @has(position) and other.has(position) { result }
  }

  @low.x <= other.high.x
    and other.low.x <= @high.x
    and @low.z <= other.high.z
    and other.low.z <= @high.z
}

pub fn Rectangle.width(self) -> Int { @high.x - @low.x + 1 }
pub fn Rectangle.height(self) -> Int { @high.z - @low.z + 1 }

// The smallest rectangle that has all the positions, or none if there aren't any.
pub fn Rectangle.around(positions: [Position]) -> Rectangle? {
  claim every position in positions { result is some(found) and found.has(position) }

  first = try positions.first()
  var bounds = Rectangle(first, first)
  for position in positions { bounds = bounds.stretched_to(position) }
  bounds
}

pub fn Rectangle.nearest_to(self, position: Position) -> Position {
  Position { x: position.x.clamp(@low.x, @high.x), z: position.z.clamp(@low.z, @high.z) }
}

// How far a position is east and south of the rectangle's northwest corner.
pub fn Rectangle.offset_of(self, position: Position) -> (Int, Int) {
  (position.x - @low.x, position.z - @low.z)
}
