// Short ways for tests to write parts of a world.
import ./geometry { Coordinate, Position }
import ./world { Id, Link, Object }

pub fn at(x: Coordinate, z: Coordinate) -> Position { Position { x, z } }

pub fn portal(id: Id, partner: Id, position: Position) -> Object {
  Object { id, kind: :portal, link: Link { id: partner, position } }
}
