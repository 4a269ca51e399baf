import system { FakeDisk }
import ./offsets { in_record }
import ./samples { SmallChunk, at, files_of, small_world }
import ./world { Chunk }

with Fs, Disk, FileInfo, FileControl = FakeDisk.new()

const one_chunk: World = Map.of_pairs([(at(1, 2), Chunk {})])

fn put(world: World) {
  for (name, bytes) in files_of("w", world) { Fs.write_file(name, bytes) }
}

test "a world reads back" (chunks: List<SmallChunk>) {
  var world = small_world(chunks)
  world[at(-2_147_483_648, 2_147_483_647)] = Chunk {}
  put(world)
  Fs.files["w/notes.txt"] = []
  opened = Folder.open("w")
  expect opened.world == world and opened.other_names == ["notes.txt"]
}

test "a folder that isn't a world is refused" {
  Fs.files["w/notes.txt"] = []
  expect Folder.open("w") fails Error { path: "w", problem: :no_regions }
  Fs.files["w/r.00.0.region"] = []
  expect Folder.open("w") fails Error { path: "w/r.00.0.region", problem: :bad_name }
}

test "a region whose extension is in capitals is refused, and not skipped" {
  put(Map.of_pairs([(at(0, 0), Chunk {}), (at(32, 0), Chunk { player_changes: 1 })]))
  io.rename("w/r.1.0.region", "w/r.1.0.REGION")
  expect Folder.open("w") fails Error { path: "w/r.1.0.REGION", problem: :bad_name }
}

test "no mix of capitals in a file's name hides its chunks" (capitals: u16) {
  world = Map.of_pairs([(at(0, 0), Chunk {}), (at(32, 0), Chunk {})])
  put(world)
  var name = ""
  for index, byte in "r.1.0.region".bytes {
    name.push(if ((capitals >> index) & 1) == 1 { byte.upper_ascii() } else { byte })
  }

  io.rename("w/r.1.0.region", "w/{name}")
  opened = Folder.open("w") catch Error { problem: :bad_name, .. } { return }
  expect opened.world == world
}

test "a region under another's name is refused" {
  put(one_chunk)
  io.rename("w/r.0.0.region", "w/r.1.0.region")
  expect Folder.open("w") fails Error { problem: :misplaced_chunk(Position { x: 33, z: 2 }), .. }
}

test "damage is refused, unless it's to padding" (offset: u16, byte: u8?) {
  var bytes = copy files_of("w", one_chunk)[0].1
  index = Int(offset) % bytes.size
  if byte is some(wrong) { bytes[index] = wrong } else { bytes.truncate(index) }
  Fs.files["w/r.0.0.region"] = bytes
  opened = Folder.open("w") catch Error(_) { return }
  expect sectors.encode(opened.records(Region { x: 0, z: 0 })) == files_of("w", one_chunk)[0].1
}

test "a damaged chunk is refused, and not skipped" {
  put(one_chunk)
  Fs.files["w/r.0.0.region"][in_record(0, :player_changes)] ^= 1
  expect Folder.open("w") fails Error {
    problem: :bad_chunk(Position { x: 1, z: 2 }, :bad_checksum),
    ..,
  }
}

test "a chunk that changes after the folder is opened is noticed" {
  put(one_chunk)
  opened = Folder.open("w")
  put(Map.of_pairs([(at(1, 2), Chunk { player_changes: 1 })]))
  expect opened.records(Region { x: 0, z: 0 }) fails Error { problem: :changed, .. }
}

test "a new region is noticed" {
  put(one_chunk)
  opened = Folder.open("w")
  opened.check_unchanged()
  put(Map.of_pairs([(at(99, 99), Chunk {})]))
  expect opened.check_unchanged() fails Error { problem: :changed, .. }
}

test "a region that's removed is noticed" {
  put(one_chunk)
  opened = Folder.open("w")
  io.remove("w/r.0.0.region")
  expect opened.check_unchanged() fails Error { problem: :changed, .. }
}

test "a salvaged chunk that's changed or damaged afterward is noticed" {
  put(one_chunk)
  salvaged = Folder.salvage("w").folder
  match each(0..3) {
    0 => put(Map.of_pairs([(at(1, 2), Chunk { player_changes: 1 })]))
    1 => Fs.files["w/r.0.0.region"][in_record(0, :terrain)] ^= 1
    else => Fs.files["w/r.0.0.region"].truncate(9)  // in the table's first entry
  }

  expect salvaged.salvaged_records(Region { x: 0, z: 0 }) fails Error { problem: :changed, .. }
}
