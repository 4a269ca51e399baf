// Reads a world for a map, a trim or a restore, and stops at any damage.
part of folder

// Checks every chunk. Any damage is a failure, since a chunk that can't be read might be a home.
pub fn Folder.open(path: Path) -> Folder {
  claim if succeeds { result.path == path }

  // Every region file is read, and the world has exactly its chunks there.
  claim if succeeds {
    last io.list_names(path) returned names and every name in names {
      if name.lower_ascii().ends_with(extension) {
        Region.from_file_name(name) is some(region) and was_found(path, region, result.world)
      }
    }
  }

  // No chunk comes from anywhere else.
  claim if succeeds {
    every position, _ in result.world { was_found(path, Region.containing(position), result.world) }
  }

  Listing { files, other_names } = list_files(path)
  check_is_world(path, files)
  var world = World()
  for region, _ in files {
    invariant every position, _ in world {
      files.has(Region.containing(position)) and not _rest.has(Region.containing(position))
    }

    invariant every done, _ in files { _rest.has(done) or was_found(path, done, world) }

    add_chunks(edit world, read_region(path, region).chunks)
  }

  Folder { path, world, other_names, files }
}

// Whether the region's file has been read, and had the chunks that the world has there.
spec fn was_found(folder: Path, region: Region, world: World) -> Bool {
  any read_region(from, which) returned found {
    from == folder and which == region and are_records_of(world, region, found.records)
  }
}

// Reads a region again, and checks that it still has the chunks that `world` says it has.
pub fn Folder.records(self, region: Region) -> Records {
  claim if succeeds { are_records_of(@world, region, result) }
  claim if succeeds and @files.has(region) {
    last read_region(@path, region) returned found and found.records == result
  }

  if not @files.has(region) { return List.filled(slot_count, List<u8>()) }

  Contents { records, chunks } = read_region(@path, region)
  if not region.is_same_in(@world, chunks) { fail error_at(@path, :changed) }
  records
}

// Whether a call of `records` has given these bytes for the slot.
pub spec fn Folder.gave(self, region: Region, slot: Slot, bytes: [u8]) -> Bool {
  any Folder.records(source, which) returned records {
    source.path == @path and which == region and records[slot] == bytes
  }
}

// A region file's records, and the chunks that they decode to.
data Contents { records: Records, chunks: World }

fn read_region(folder: Path, region: Region) -> Contents {
  claim if succeeds {
    last io.read(path_of(folder, region), _) returned file
      and every slot in 0..slot_count { sectors.holds(file, slot, result.records[slot]) }
  }

  claim if succeeds { are_records_of(result.chunks, region, result.records) }
  claim if succeeds {
    every position, _ in result.chunks { Region.containing(position) == region }
  }

  // It accepts just the files in which `survey` finds no damage.
  claim every io.read(_, _) returned file { succeeds == is_undamaged(region, file) }

  path = path_of(folder, region)
  file = io.read(path)
  records = sectors.decode(file) catch reason { fail error_at(path, :bad_table(reason)) }
  chunks = chunks_in(region, records) catch problem { fail error_at(path, problem) }
  Contents { records, chunks }
}

pub fn chunks_in(region: Region, records: Records) -> World fails Problem {
  // No chunk is skipped or made up.
  claim if succeeds { are_records_of(result, region, records) }
  claim if succeeds {
    every position, _ in result { Region.containing(position) == region }
  }

  // Sound records are never refused.
  claim every world: World {
    if are_records_of(world, region, records) { succeeds }
  }

  claim succeeds or any slot in 0..slot_count {
    not records[slot].is_empty()
      and record.chunk_at(region.position_of(slot), records[slot]) is none
  }

  var chunks = World()
  for slot, bytes in records {
    invariant every position, _ in chunks {
      Region.containing(position) == region and slot_of(position) < slot
    }

    invariant every done in 0..slot {
      is_record_of(chunks.get(region.position_of(done)), region.position_of(done), records[done])
    }

    if bytes.is_empty() { continue }
    position = region.position_of(slot)
    found = record.decode(bytes) catch reason { fail :bad_chunk(position, reason) }
    if found.position != position { fail :misplaced_chunk(position) }
    chunks[position] = found.chunk
  }

  chunks
}
