// A chunk's record, which is the bytes that a region file holds for it. FORMAT.md has the layout.

must not panic

import crc
import cursor
import ./geometry { Position }
import ./world { Biome, Chunk, Kind, Link, Object }

// The tool never looks inside the terrain.
pub data Record { position: Position, chunk: Chunk, terrain: [u8] }

pub table Damage | message: Str {
  bad_checksum   | "doesn't match its checksum"
  truncated      | "is cut short"
  unknown_biome  | "has an unknown biome"
  unknown_object | "has an unknown kind of object or link"
}

pub fn encode(record: Record) -> List<u8> {
  var out = List<u8>()
  put_position(edit out, record.position)
  out.push(u8(Int(record.chunk.biome)))
  out.put_be32(record.chunk.visit_seconds)
  out.put_be32(record.chunk.player_changes)
  out.put_be64(u64(record.chunk.objects.size))
  for object in record.chunk.objects { put_object(edit out, object) }
  out.extend(record.terrain)
  out.put_be32(crc.crc32(0, out))
  out
}

pub fn decode(bytes: [u8]) -> Record fails Damage {
  checksum = bytes.be32(bytes.size - 4) else fail :truncated
  body = bytes[..bytes.size - 4]
  if crc.crc32(0, body) != checksum { fail :bad_checksum }
  read_body(body) catch cursor.Error(_) { fail Damage.truncated }
}

fn read_body(body: [u8]) -> Record {
  var input = cursor.new(body)
  position = read_position(edit input)
  biome = Biome.all.get(input.u8()) else fail Damage.unknown_biome
  visit_seconds = input.be32()
  player_changes = input.be32()
  count = input.be64()
  var objects = List<Object>()
  while u64(objects.size) < count { objects.push(read_object(edit input)) }
  Record {
    position,
    chunk: Chunk { biome, visit_seconds, player_changes, objects },
    terrain: input.rest,
  }
}

fn put_object(edit out: List<u8>, object: Object) {
  out.put_be64(object.id)
  out.push(u8(Int(object.kind)))
  out.push(if object.link is none { 0 } else { 1 })
  if object.link is some(link) {
    out.put_be64(link.id)
    put_position(edit out, link.position)
  }
}

fn read_object(edit input: cursor.Cursor) -> Object {
  id = input.be64()
  kind = Kind.all.get(input.u8()) else fail Damage.unknown_object
  link: Link? = match input.u8() {
    0 => none
    1 => Link { id: input.be64(), position: read_position(edit input) }
    else => fail Damage.unknown_object
  }

  Object { id, kind, link }
}

fn put_position(edit out: List<u8>, position: Position) {
  out.put_be32(u32.wrap(position.x))
  out.put_be32(u32.wrap(position.z))
}

fn read_position(edit input: cursor.Cursor) -> Position {
  Position { x: i32.wrap(input.be32()), z: i32.wrap(input.be32()) }
}
