// Finds the chunks that are within the margin of a changed one, without visiting every place in
// that margin, or comparing every chunk with every changed one.
import ./geometry { Position, Rectangle }
import ./world { World }

// A distance in chunks. The largest spans the whole grid.
pub type Width = Int where 0 <= it <= 4_294_967_295

// Returns the world's chunks that are at most `width` from a changed one, including those.
pub fn around_changes(world: World, width: Width) -> Set<Position> {
  claim every position, _ in world {
    result.has(position) == is_near_change(world, position, width)
  }

  homes = Cluster(world.keys().filter(position => world[position].is_changed()))
  var near = Set<Position>()
  for position, _ in world {
    invariant every done, _ in world {
      near.has(done) == (not _rest.has(done) and is_near_change(world, done, width))
    }

    if homes.is_near(position, width) { near.add(position) }
  }

  near
}

pub spec fn is_near_change(world: World, position: Position, width: Int) -> Bool {
  any home, chunk in world {
    chunk.player_changes > 0 and is_within(home, position, width)
  }
}

pub spec fn is_within(a: Position, b: Position, width: Int) -> Bool {
  -width <= a.x - b.x <= width and -width <= a.z - b.z <= width
}

// Positions, halved again and again. A search skips any part whose bounds are too far away.
type Cluster = few(List<Position>) | halves(Rectangle, Cluster, Cluster)

const max_few = 8

fn Cluster.new(take positions: List<Position>) -> Cluster {
  claim result.is_sound()
  claim every position: Position { result.has(position) == (old positions).has(position) }

  if positions.size <= max_few { return :few(positions) }

  bounds = Rectangle.around(positions) else panic("there are several positions")
  is_wide = bounds.width() > bounds.height()
  positions.sort_by_int(position => if is_wide { position.x } else { position.z })
  second_half = positions.split_off(positions.size / 2)
  :halves(bounds, Cluster(positions), Cluster(second_half))
}

fn Cluster.is_near(self, position: Position, width: Width) -> Bool {
  proved require @is_sound()
  claim result == any member: Position { @has(member) and is_within(member, position, width) }

  match self {
    :few(members) => members.any(member => member.distance(position) <= width)
    :halves(bounds, first, second) => bounds.nearest_to(position).distance(position) <= width
      and (first.is_near(position, width) or second.is_near(position, width))
  }
}

spec fn Cluster.has(self, position: Position) -> Bool {
  match self {
    :few(members) => members.has(position)
    :halves(_, first, second) => first.has(position) or second.has(position)
  }
}

spec fn Cluster.is_sound(self) -> Bool {
  :halves(bounds, first, second) = self else return true
  first.is_sound() and second.is_sound() and every member: Position {
    if @has(member) { bounds.has(member) }
  }
}
