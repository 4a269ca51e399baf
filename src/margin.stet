// Finds the chunks that are within the margin of a changed one, without visiting every place in
// that margin, or comparing every chunk with every changed one.
import ./geometry { Position }
import ./world { World }

// A distance in chunks. The largest spans the whole grid.
pub type Width = Int where 0 <= it <= 4_294_967_295

// Returns the world's chunks that are at most `width` from a changed one, including those.
pub fn around_changes(world: World, width: Width) -> Set<Position> {
  claim every position, _ in world {
    result.has(position) == is_near_change(world, position, width)
  }

  var homes = Grid { width }
  for position, chunk in world {
    invariant every home: Position {
      homes.has(home)
        == (not _rest.has(home) and world.get(home) is some(found) and found.is_changed())
    }

    if chunk.is_changed() { homes.add(position) }
  }

  var near = Set<Position>()
  for position, _ in world {
    invariant every done, _ in world {
      near.has(done) == (not _rest.has(done) and is_near_change(world, done, width))
    }

    if homes.find_near(position) is not none { near.add(position) }
  }

  near
}

pub spec fn is_near_change(world: World, position: Position, width: Int) -> Bool {
  any home, chunk in world {
    chunk.player_changes > 0 and is_within(home, position, width)
  }
}

pub spec fn is_within(a: Position, b: Position, width: Int) -> Bool {
  -width <= a.x - b.x <= width and -width <= a.z - b.z <= width
}

type Cell = (Int, Int)

// Positions, sorted into square cells that are wider than the margin. So only a position's own cell
// and the eight around it can hold one that's near enough.
type Grid { width: Width, cells: Map<Cell, List<Position>> = Map() }
  claim every cell, members in @cells {
    every member in members { cell_of(member, @width) == cell }
  }

spec fn Grid.has(self, position: Position) -> Bool {
  @cells.get(cell_of(position, @width)) is some(members) and members.has(position)
}

fn Grid.add(edit self, position: Position) {
  claim @width == old @width
  claim every other: Position { @has(other) == (other == position or (old self).has(other)) }

  @cells.get_or_insert(cell_of(position, @width), []).push(position)
}

fn Grid.find_near(self, position: Position) -> Position? {
  claim if result is some(found) { @has(found) and is_within(found, position, @width) }
  claim every other: Position {
    if @has(other) and is_within(other, position, @width) { result is not none }
  } by {
    cells_touch(other, position, @width)
  }

  // Its own cell comes first, since anything there is near enough.
  (x, z) = cell_of(position, @width)
  @find_in_column(position, x, z)
    else @find_in_column(position, x - 1, z)
    else @find_in_column(position, x + 1, z)
}

fn Grid.find_in_column(self, position: Position, x: Int, z: Int) -> Position? {
  @find_in_cell(position, (x, z))
    else @find_in_cell(position, (x, z - 1))
    else @find_in_cell(position, (x, z + 1))
}

fn Grid.find_in_cell(self, position: Position, cell: Cell) -> Position? {
  claim if result is some(found) { @has(found) and is_within(found, position, @width) }
  claim every other: Position {
    if @has(other) and cell_of(other, @width) == cell and is_within(other, position, @width) {
      result is not none
    }
  }

  (try @cells.get(cell)).first_where(member => member.distance(position) <= @width)
}

fn cell_of(position: Position, width: Width) -> Cell {
  (position.x.floor_div(width + 1), position.z.floor_div(width + 1))
}

proof fn cells_touch(a: Position, b: Position, width: Width) {
  claim if is_within(a, b, width) {
    -1 <= cell_of(a, width).0 - cell_of(b, width).0 <= 1
      and -1 <= cell_of(a, width).1 - cell_of(b, width).1 <= 1
  }
}
