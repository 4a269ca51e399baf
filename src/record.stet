// A chunk's record, which is the bytes that a region file holds for it. FORMAT.md has the layout.
//
// Each part has a spec function that gives its bytes. Its writer appends those, and its reader
// accepts those and nothing else.

must not panic

import crc
import cursor
import ./geometry { Position }
import ./world { Biome, Chunk, Kind, Link, Object }

// The tool never looks inside the terrain.
pub data Record { position: Position, chunk: Chunk, terrain: [u8] }

pub table RecordError | message: Str {
  bad_checksum        | "doesn't match its checksum"
  truncated           | "is cut short"
  unknown_biome       | "has an unknown biome"
  unknown_object      | "has an unknown kind of object or link"
}

// Nothing is lost in writing a record.
pub proof fn reads_back(record: Record) { claim decode(encode(record)) == record }

// Nothing is lost in reading one, since a record has only one encoding.
pub proof fn writes_back(bytes: [u8]) {
  claim if decode(bytes) returns record { encode(record) == bytes }
}

pub spec fn bytes_of(position: Position, chunk: Chunk, terrain: [u8]) -> List<u8> {
  body = body_bytes(position, chunk, terrain)
  body + big_endian_bytes(Int(crc.crc32_of(0, body)), 4)
}

pub fn encode(record: Record) -> List<u8> {
  claim result == bytes_of(record.position, record.chunk, record.terrain)

  var out = List<u8>()
  put_position(edit out, record.position)
  put_chunk(edit out, record.chunk)
  out.extend(record.terrain)
  out.put_be32(crc.crc32(0, out))
  out
}

pub fn decode(bytes: [u8]) -> Record fails RecordError {
  claim terminates
  claim if succeeds {
    bytes == bytes_of(result.position, result.chunk, result.terrain)
  }

  claim every record: Record {
    if bytes == bytes_of(record.position, record.chunk, record.terrain) {
      succeeds and result == record
    }
  }

  checksum = bytes.be32(bytes.size - 4) else fail :truncated
  body = bytes[..bytes.size - 4]
  if crc.crc32(0, body) != checksum { fail :bad_checksum }
  read_body(body) catch cursor.Error(_) { fail RecordError.truncated }
}

// Returns the chunk, if these bytes are a valid record of that very position.
pub fn chunk_at(position: Position, bytes: [u8]) -> Chunk? {
  claim if decode(bytes) returns found and found.position == position {
    result == found.chunk
  } else {
    result is none
  }

  // The position comes before the checksum, since each entry of a damaged table may point to most
  // of its file.
  if stated_position(bytes) != position { return none }

  found = decode(bytes) catch _ { return none }
  found.chunk
}

// The position that these bytes start with, whether or not they're a valid record.
pub fn stated_position(bytes: [u8]) -> Position? {
  claim if decode(bytes) returns found { result == found.position }

  var input = cursor.new(bytes)
  read_position(edit input) catch _ { return none }
}

// ## All but the checksum

spec fn body_bytes(position: Position, chunk: Chunk, terrain: [u8]) -> List<u8> {
  position_bytes(position) + chunk_bytes(chunk) + terrain
}

fn read_body(body: [u8]) -> Record {
  claim if succeeds {
    body == body_bytes(result.position, result.chunk, result.terrain)
  }

  claim every record: Record {
    if body == body_bytes(record.position, record.chunk, record.terrain) {
      succeeds and result == record
    }
  }

  var input = cursor.new(body)
  position = read_position(edit input)
  chunk = read_chunk(edit input)
  Record { position, chunk, terrain: input.rest }
}

// ## A chunk

spec fn chunk_bytes(chunk: Chunk) -> List<u8> {
  [u8(Int(chunk.biome))]
    + big_endian_bytes(Int(chunk.visit_seconds), 4)
    + big_endian_bytes(Int(chunk.player_changes), 4)
    + objects_bytes(chunk.objects)
}

fn put_chunk(edit out: List<u8>, chunk: Chunk) {
  claim out == old out + chunk_bytes(chunk)

  out.push(u8(Int(chunk.biome)))
  out.put_be32(chunk.visit_seconds)
  out.put_be32(chunk.player_changes)
  put_objects(edit out, chunk.objects)
}

fn read_chunk(edit input: cursor.Cursor) -> Chunk {
  claim if succeeds { old input.rest == chunk_bytes(result) + input.rest }
  claim every chunk: Chunk {
    if (old input.rest).starts_with(chunk_bytes(chunk)) { succeeds and result == chunk }
  }

  biome = Biome.all.get(input.u8()) else fail RecordError.unknown_biome
  visit_seconds = input.be32()
  player_changes = input.be32()
  Chunk { biome, visit_seconds, player_changes, objects: read_objects(edit input) }
}

// ## A chunk's objects

spec fn objects_bytes(objects: [Object]) -> List<u8> {
  big_endian_bytes(objects.size, 8) + objects.flat_map(object_bytes)
}

fn put_objects(edit out: List<u8>, objects: [Object]) {
  claim out == old out + objects_bytes(objects)

  out.put_be64(u64(objects.size))
  for done, object in objects {
    invariant out
      == old out + big_endian_bytes(objects.size, 8) + objects[..done].flat_map(object_bytes)

    put_object(edit out, object)
  }
}

fn read_objects(edit input: cursor.Cursor) -> List<Object> {
  claim if succeeds { old input.rest == objects_bytes(result) + input.rest }
  claim every objects: List<Object> {
    if (old input.rest).starts_with(objects_bytes(objects)) { succeeds and result == objects }
  }

  count = input.be64()
  var found = List<Object>()
  while u64(found.size) < count {
    invariant old input.rest
      == big_endian_bytes(Int(count), 8) + found.flat_map(object_bytes) + input.rest
    invariant every objects: List<Object> {
      if (old input.rest).starts_with(objects_bytes(objects)) {
        count == objects.size and found == objects[..found.size]
      }
    }

    found.push(read_object(edit input))
  }

  found
}

// ## An object

spec fn object_bytes(object: Object) -> List<u8> {
  big_endian_bytes(Int(object.id), 8) + [u8(Int(object.kind))] + link_bytes(object.link)
}

fn put_object(edit out: List<u8>, object: Object) {
  claim out == old out + object_bytes(object)

  out.put_be64(object.id)
  out.push(u8(Int(object.kind)))
  put_link(edit out, object.link)
}

fn read_object(edit input: cursor.Cursor) -> Object {
  claim if succeeds { old input.rest == object_bytes(result) + input.rest }
  claim every object: Object {
    if (old input.rest).starts_with(object_bytes(object)) { succeeds and result == object }
  }

  id = input.be64()
  kind = Kind.all.get(input.u8()) else fail RecordError.unknown_object
  Object { id, kind, link: read_link(edit input) }
}

// ## An object's link, if it has one

spec fn link_bytes(link: Link?) -> List<u8> {
  target = link else return [0]
  [u8(1)] + big_endian_bytes(Int(target.id), 8) + position_bytes(target.position)
}

fn put_link(edit out: List<u8>, link: Link?) {
  claim out == old out + link_bytes(link)

  out.push(if link is none { 0 } else { 1 })
  if link is some(target) {
    out.put_be64(target.id)
    put_position(edit out, target.position)
  }
}

fn read_link(edit input: cursor.Cursor) -> Link? {
  claim if succeeds { old input.rest == link_bytes(result) + input.rest }
  claim every link: Link? {
    if (old input.rest).starts_with(link_bytes(link)) { succeeds and result == link }
  }

  match input.u8() {
    0 => none
    1 => Link { id: input.be64(), position: read_position(edit input) }
    else => fail RecordError.unknown_object
  }
}

// ## A position

spec fn position_bytes(position: Position) -> List<u8> {
  big_endian_bytes(Int(u32.wrap(position.x)), 4) + big_endian_bytes(Int(u32.wrap(position.z)), 4)
}

fn put_position(edit out: List<u8>, position: Position) {
  claim out == old out + position_bytes(position)

  out.put_be32(u32.wrap(position.x))
  out.put_be32(u32.wrap(position.z))
}

fn read_position(edit input: cursor.Cursor) -> Position {
  claim if succeeds { old input.rest == position_bytes(result) + input.rest }
  claim every position: Position {
    if (old input.rest).starts_with(position_bytes(position)) { succeeds and result == position }
  }

  Position { x: i32.wrap(input.be32()), z: i32.wrap(input.be32()) }
}
