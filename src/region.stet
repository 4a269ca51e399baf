// A region is the square of chunks that share a file, in which each has a numbered slot.
import ./geometry { Position, Rectangle }
import ./world { World }

const side = 32
pub const slot_count = side * side
pub const extension = ".region"

pub type Slot = Int where 0 <= it < slot_count

// These are the regions whose chunks have 32-bit coordinates.
pub type RegionCoordinate = Int where -67_108_864 <= it <= 67_108_863

pub data Region { x: RegionCoordinate, z: RegionCoordinate }

pub fn Region.containing(position: Position) -> Region {
  Region { x: position.x.floor_div(side), z: position.z.floor_div(side) }
}

pub fn slot_of(position: Position) -> Slot {
  // No two chunks share a slot of the same region.
  claim Region.containing(position).position_of(result) == position

  position.z.floor_mod(side) * side + position.x.floor_mod(side)
}

pub fn Region.position_of(self, slot: Slot) -> Position {
  claim Region.containing(result) == self

  Position { x: @x * side + slot % side, z: @z * side + slot / side }
}

pub fn Region.bounds(self) -> Rectangle { Rectangle(@position_of(0), @position_of(slot_count - 1)) }

// Whether two worlds have the same chunks in this region.
pub fn Region.is_same_in(self, a: World, b: World) -> Bool {
  every slot in 0..slot_count { a.get(@position_of(slot)) == b.get(@position_of(slot)) }
}

// Whether the world has no chunks in this region.
pub fn Region.is_empty_in(self, world: World) -> Bool {
  every slot in 0..slot_count { not world.has(@position_of(slot)) }
}

pub fn Region.file_name(self) -> Text { "r.{@x}.{@z}{extension}" }

// Accepts only the spelling that `file_name` gives, so that two files can't claim one region.
pub fn Region.from_file_name(name: Str) -> Region? {
  claim if result is some(found) { found.file_name() == name }

  ["r", x, z, _] = name.split('.').list() else return none
  region = Region {
    x: try RegionCoordinate.of(try x.to_int()),
    z: try RegionCoordinate.of(try z.to_int()),
  }

  if region.file_name() == name { region } else { none }
}
