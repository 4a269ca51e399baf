import codec
import ./samples { at, portal }

fn sample() -> List<u8> {
  objects: List<Object> = [portal(7, 8, at(3, -4))]
  chunk = Chunk { biome: :forest, visit_seconds: 258, player_changes: 5, objects }
  encode(Record { position: at(-1, 2), chunk, terrain: "hi" })
}

// Changes the sample and mends its checksum, so that the damage reaches the parser.
fn resealed(change: fn(edit List<u8>)) -> List<u8> {
  var bytes = sample()
  bytes.truncate(bytes.size - 4)
  change(edit bytes)
  bytes.put_be32(crc.crc32(0, bytes))
  bytes
}

test "the format, worked by hand" {
  head = "ffffffff 00000002 03 00000102 00000005 0000000000000001"
  object = "0000000000000007 02 01 0000000000000008 00000003 fffffffc"
  body = try codec.from_hex("{head} {object} 6869".replace(" ", ""))
  expect sample() == concat([body, crc.crc32(0, body).be_bytes()])
}

test "biomes and kinds have the numbers that FORMAT.md gives them" {
  for code, name in ["ocean", "beach", "plains", "forest", "desert", "mountains", "snow"] {
    expect decode(resealed((edit body) => body[8] = u8(code))).chunk.biome.name == name
  }

  for code, name in ["bed", "chest", "portal", "pet", "cart"] {
    expect decode(resealed((edit body) => body[33] = u8(code))).chunk.objects[0].kind.name == name
  }
}

test "decoding undoes encoding" (position: Position, chunk: Chunk, terrain: List<u8>) {
  record = Record { position, chunk, terrain }
  expect decode(encode(record)) == record
}

test "a flipped bit anywhere is noticed" {
  var bytes = sample()
  bytes[each(0..bytes.size)] ^= 16
  expect decode(bytes) fails :bad_checksum
}

test "a record that's impossible is refused, even with a good checksum" {
  expect decode([1, 2, 3]) fails :truncated
  expect decode(resealed((edit body) => body[8] = 7)) fails :unknown_biome
  expect decode(resealed((edit body) => body[17] = 255)) fails :truncated
  expect decode(resealed((edit body) => body[33] = 5)) fails :unknown_object
  expect decode(resealed((edit body) => body[34] = 2)) fails :unknown_object
  for size in 0..51 {
    expect decode(resealed((edit body) => body.truncate(size))) fails :truncated
  }
}

test "whatever decodes is encoded as the same bytes" (offset: u8, byte: u8) {
  bytes = resealed((edit body) => body[Int(offset) % body.size] = byte)
  record = decode(bytes) catch _ { return }
  expect encode(record) == bytes
}
