// Short ways for tests to write parts of a world.
import ./geometry { Coordinate, Position }
import ./record { Record }
import ./region { Region, slot_count, slot_of }
import ./sectors
import ./world { Chunk, Id, Kind, Link, Object, World }

pub fn at(x: Coordinate, z: Coordinate) -> Position { Position { x, z } }

pub fn portal(id: Id, partner: Id, position: Position) -> Object {
  Object { id, kind: :portal, link: Link { id: partner, position } }
}

pub fn holding(objects: [Object]) -> Chunk { Chunk { objects } }

// Generated worlds use few places and identities, so that margins, links and duplicates often meet.
// The places span four regions.
pub type Near = Int where -3 <= it <= 3
pub type FewIds = Int where 1 <= it <= 8
pub data SmallObject { id: FewIds, kind: Kind, link: (FewIds, Near, Near)? }
pub type Use = untouched | passed | almost_visited | visited | changed

pub data SmallChunk { x: Near, z: Near, use: Use, objects: List<SmallObject> }
  where objects.size <= 3

// A chunk that's `visited` has been for exactly a minute.
pub fn small_world(chunks: [SmallChunk]) -> World {
  Map.of(chunks, small => {
    visit_seconds: u32 = match small.use {
      :untouched | :changed => 0
      :passed => 5
      :almost_visited => 59
      :visited => 60
    }

    player_changes: u32 = if small.use == :changed { 1 } else { 0 }
    objects = small.objects.map(small_object)
    (at(small.x, small.z), Chunk { visit_seconds, player_changes, objects })
  })
}

fn small_object(small: SmallObject) -> Object {
  link = small.link.map(((id, x, z)) => Link { id: u64(id), position: at(x, z) })
  Object { id: u64(small.id), kind: small.kind, link }
}

pub type SavedChunks = Map<Position, List<u8>>

// Each chunk's terrain includes its position, so that one can't pass for another's.
pub fn saved_chunks(world: World, terrain: Str) -> SavedChunks {
  Map.of_pairs(world.map((position, chunk) => {
    blocks = "{terrain} at {position}"
    (position, record.encode(Record { position, chunk, terrain: blocks }))
  }))
}

pub fn files_of(folder: Str, world: World, terrain: Str = "rock") -> List<(Text, List<u8>)> {
  files_holding(folder, saved_chunks(world, terrain))
}

pub fn files_holding(folder: Str, chunks: SavedChunks) -> List<(Text, List<u8>)> {
  var regions = Map<Region, List<List<u8>>>()
  for position, bytes in chunks {
    edit records =
      regions.get_or_insert(Region.containing(position), List.filled(slot_count, List<u8>()))
    records[slot_of(position)] = bytes
  }

  regions.map((region, records) => ("{folder}/{region.file_name()}", sectors.encode(records)))
}
