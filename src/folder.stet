// Reads a world's folder, one region at a time.
import file_details
import file_trees
import io
import system { FileTime }
import ./damage { Damage, Survey, accounts_for, is_undamaged, survey }
import ./geometry { Position }
import ./record
import ./region { Region, Slot, extension, slot_count, slot_of }
import ./sectors { Records }
import ./world { Chunk, World }

pub type Folder {
  pub readonly path: Path,
  pub readonly world: World,             // by file name, and then by slot
  pub readonly other_names: List<Text>,  // what the folder holds besides region files
  files: Map<Region, Stamp>,
}
  claim every position, _ in @world { @files.has(Region.containing(position)) }

// What shows that a file may have changed, without reading it. A program can put the modification
// time back, but not the time of the last status change. A write through a memory mapping may leave
// both alone, but the file has to be open for it.
data Stamp { stat: io.Stat, status_changed: FileTime, is_open_for_writing: Bool? }

pub data Error { path: Text, problem: Problem }

pub type Problem =
  | unfinished
  | no_regions
  | bad_name
  | bad_table(sectors.TableError)
  | bad_chunk(Position, record.RecordError)
  | misplaced_chunk(Position)
  | changed
  | in_use

pub Error is Shown {
  fn text(self) -> Text {
    message: Text = match @problem {
      :unfinished => "it's an unfinished copy. To use it anyway, move it somewhere else first"
      :no_regions => "there are no region files here"
      :bad_name => "a region file has to be named r.X.Z{extension}"
      :bad_table(reason) => reason.message
      :bad_chunk(position, reason) => "the chunk at {position} {reason.message}"
      :misplaced_chunk(position) => "the slot for {position} holds some other chunk"
      :changed => "it changed while it was being read. Stop the game and try again"
      :in_use => "another program has it open for writing. Stop the game and try again"
    }

    "{@path}: {message}"
  }
}

// Checks every chunk. Any damage is a failure, since a chunk that can't be read might be a home.
pub fn Folder.open(path: Path) -> Folder {
  claim if succeeds { result.path == path }

  // Every region file is read, and the world has exactly its chunks there.
  claim if succeeds {
    last io.list_names(path) returned names and every name in names {
      if name.lower_ascii().ends_with(extension) {
        Region.from_file_name(name) is some(region) and was_found(path, region, result.world)
      }
    }
  }

  // No chunk comes from anywhere else.
  claim if succeeds {
    every position, _ in result.world { was_found(path, Region.containing(position), result.world) }
  }

  Listing { files, other_names } = list_files(path)
  check_is_world(path, files)
  var world = World()
  for region, _ in files {
    invariant every position, _ in world {
      files.has(Region.containing(position)) and not _rest.has(Region.containing(position))
    }

    invariant every done, _ in files { _rest.has(done) or was_found(path, done, world) }

    add_chunks(edit world, read_region(path, region).chunks)
  }

  Folder { path, world, other_names, files }
}

// The folder's world has just the sound chunks.
pub data Salvaged { folder: Folder, damage: Damage }

pub fn Folder.salvage(path: Path) -> Salvaged {
  claim if succeeds { result.damage.is_empty() == are_all_undamaged() }
  claim if succeeds { result.folder.path == path }

  // Every region file is read, and none of its sound chunks or its damage is left out.
  claim if succeeds {
    last io.list_names(path) returned names and every name in names {
      if name.lower_ascii().ends_with(extension) {
        Region.from_file_name(name) is some(region)
          and was_salvaged(path, region, result.folder.world, result.damage)
      }
    }
  }

  Listing { files, other_names } = list_files(path)
  check_is_world(path, files)
  var world = World(), damage = Damage {}
  for region, _ in files {
    invariant damage.is_empty() == are_all_undamaged()
    invariant every position, _ in world {
      files.has(Region.containing(position)) and not _rest.has(Region.containing(position))
    }

    invariant every done, _ in files { _rest.has(done) or was_salvaged(path, done, world, damage) }

    found = salvage_region(path, region)
    add_chunks(edit world, found.sound)
    damage.add(found.damage)
  }

  Salvaged { folder: Folder { path, world, other_names, files }, damage }
}

// Whether the other commands would accept each file that has been surveyed.
pub spec fn are_all_undamaged() -> Bool {
  every survey(region, file) returned _ { is_undamaged(region, file) }
}

spec fn was_salvaged(folder: Path, region: Region, world: World, damage: Damage) -> Bool {
  any salvage_region(from, which) returned found {
    from == folder
      and which == region
      and (every slot in 0..slot_count {
        world.get(region.position_of(slot)) == found.sound.get(region.position_of(slot))
      })
      and damage.includes(found.damage)
  }
}

fn check_is_world(path: Path, files: Map<Region, Stamp>) {
  if is_unfinished_copy(path) { fail error_at(path, :unfinished) }
  if files.is_empty() { fail error_at(path, :no_regions) }
}

// What a killed run leaves may lack homes, and the next save with the same `--out` removes it.
fn is_unfinished_copy(path: Path) -> Bool {
  io.real_path(path).split('/').any(name => file_trees.is_unfinished(name))
}

// Whether the region's file has been read, and had the chunks that the world has there.
spec fn was_found(folder: Path, region: Region, world: World) -> Bool {
  any read_region(from, which) returned found {
    from == folder and which == region and are_records_of(world, region, found.records)
  }
}

fn add_chunks(edit world: World, chunks: World) {
  claim every position: Position {
    world.get(position) == (chunks.get(position) else (old world).get(position))
  }

  for position, chunk in chunks { world[position] = chunk }
}

// Whether both are the same folder, with the stamps that `check_unchanged` goes by.
pub spec fn Folder.is_same_listing(self, other: Folder) -> Bool {
  @path == other.path and identical(@files, other.files)
}

// The same folder, remembering only some of its chunks.
pub fn Folder.only(self, is_wanted: fn(Position) -> Bool) -> Folder {
  world = @world.filter((position, _) => is_wanted(position))
  Folder { path: @path, world, other_names: @other_names, files: @files }
}

// The size of the region files, in bytes.
pub fn Folder.size(self) -> Int { @files.values().sum(stamp => stamp.stat.size) }

// Reads a region again, and checks that it still has the chunks that `world` says it has.
pub fn Folder.records(self, region: Region) -> Records {
  claim if succeeds { are_records_of(@world, region, result) }
  claim if succeeds and @files.has(region) {
    last read_region(@path, region) returned found and found.records == result
  }

  if not @files.has(region) { return List.filled(slot_count, List<u8>()) }

  Contents { records, chunks } = read_region(@path, region)
  if not region.is_same_in(@world, chunks) { fail error_at(@path, :changed) }
  records
}

// Whether a call of `records` has given these bytes for the slot.
pub spec fn Folder.gave(self, region: Region, slot: Slot, bytes: [u8]) -> Bool {
  any Folder.records(source, which) returned records {
    source.path == @path and which == region and records[slot] == bytes
  }
}

// Reads again just the records of `world`'s chunks, whatever state the rest of their file is in.
pub fn Folder.salvaged_records(self, region: Region) -> Records {
  claim if succeeds { are_records_of(@world, region, result) }
  claim if succeeds {
    every slot in 0..slot_count {
      result[slot].is_empty()
        or (last io.read(path_of(@path, region), _) returned file
          and sectors.holds(file, slot, result[slot]))
    }
  }

  var records = List.filled(slot_count, List<u8>())
  if region.is_empty_in(@world) { return records }

  file = io.read(path_of(@path, region))
  for slot in 0..slot_count {
    invariant every left in slot..slot_count { records[left].is_empty() }
    invariant every done in 0..slot {
      is_record_of(@world.get(region.position_of(done)), region.position_of(done), records[done])
    }

    invariant every done in 0..slot {
      records[done].is_empty() or sectors.holds(file, done, records[done])
    }

    position = region.position_of(slot)
    chunk = @world.get(position) else continue
    bytes = sectors.record_at(file, slot)
    if record.chunk_at(position, bytes) != chunk { fail error_at(@path, :changed) }
    records[slot] = bytes
  }

  records
}

// Notices a region that was added, removed or saved since the folder was opened. That covers those
// that aren't read again, where a player may just have built something.
pub fn Folder.check_unchanged(self) {
  claim if succeeds {
    last list_files(@path) returned listing and listing.files == @files
  }

  for region, stamp in @files {
    if stamp.is_open_for_writing == true { fail error_at(path_of(@path, region), :in_use) }
  }

  if list_files(@path).files != @files { fail error_at(@path, :changed) }
}

// Whether each slot has the record of the world's chunk there, or is empty if there's none.
pub spec fn are_records_of(world: World, region: Region, records: Records) -> Bool {
  every slot in 0..slot_count {
    is_record_of(world.get(region.position_of(slot)), region.position_of(slot), records[slot])
  }
}

pub spec fn is_record_of(chunk: Chunk?, position: Position, bytes: [u8]) -> Bool {
  if bytes.is_empty() { return chunk is none }
  record.decode(bytes) returns found and found.position == position and found.chunk == chunk
}

pub fn chunks_in(region: Region, records: Records) -> World fails Problem {
  // No chunk is skipped or made up.
  claim if succeeds { are_records_of(result, region, records) }
  claim if succeeds {
    every position, _ in result { Region.containing(position) == region }
  }

  // Sound records are never refused.
  claim every world: World {
    if are_records_of(world, region, records) { succeeds }
  }

  claim succeeds or any slot in 0..slot_count {
    not records[slot].is_empty()
      and record.chunk_at(region.position_of(slot), records[slot]) is none
  }

  var chunks = World()
  for slot, bytes in records {
    invariant every position, _ in chunks {
      Region.containing(position) == region and slot_of(position) < slot
    }

    invariant every done in 0..slot {
      is_record_of(chunks.get(region.position_of(done)), region.position_of(done), records[done])
    }

    if bytes.is_empty() { continue }
    position = region.position_of(slot)
    found = record.decode(bytes) catch reason { fail :bad_chunk(position, reason) }
    if found.position != position { fail :misplaced_chunk(position) }
    chunks[position] = found.chunk
  }

  chunks
}

// A region file's records, and the chunks that they decode to.
data Contents { records: Records, chunks: World }

fn read_region(folder: Path, region: Region) -> Contents {
  claim if succeeds {
    last io.read(path_of(folder, region), _) returned file
      and every slot in 0..slot_count { sectors.holds(file, slot, result.records[slot]) }
  }

  claim if succeeds { are_records_of(result.chunks, region, result.records) }
  claim if succeeds {
    every position, _ in result.chunks { Region.containing(position) == region }
  }

  // It accepts just the files in which `survey` finds no damage.
  claim every io.read(_, _) returned file { succeeds == is_undamaged(region, file) }

  path = path_of(folder, region)
  file = io.read(path)
  records = sectors.decode(file) catch reason { fail error_at(path, :bad_table(reason)) }
  chunks = chunks_in(region, records) catch problem { fail error_at(path, problem) }
  Contents { records, chunks }
}

fn salvage_region(folder: Path, region: Region) -> Survey {
  claim if succeeds {
    last io.read(path_of(folder, region), _) returned file
      and accounts_for(region, file, result.sound, result.damage)
  }

  claim if succeeds {
    every position, _ in result.sound { Region.containing(position) == region }
  }

  survey(region, io.read(path_of(folder, region)))
}

fn path_of(folder: Path, region: Region) -> Path { "{folder}/{region.file_name()}" }

data Listing { files: Map<Region, Stamp>, other_names: List<Text> }

fn list_files(folder: Path) -> Listing {
  claim if succeeds {
    last io.list_names(folder) returned names and every name in names {
      if name.lower_ascii().ends_with(extension) {
        Region.from_file_name(name) is some(region) and result.files.has(region)
      }
    }
  }

  claim if succeeds {
    every region, stamp in result.files { stamp_of(folder, region) returned stamp }
  }

  var files = Map<Region, Stamp>(), other_names = List<Text>()
  for name in io.list_names(folder) {
    if name.lower_ascii().ends_with(extension) {
      region = Region.from_file_name(name) else fail error_at("{folder}/{name}", :bad_name)
      files[region] = stamp_of(folder, region)
    } else {
      other_names.push(name)
    }
  }

  Listing { files, other_names }
}

fn stamp_of(folder: Path, region: Region) -> Stamp {
  path = path_of(folder, region)
  stat = io.stat(path) else fail io.error(path, :missing)
  details = file_details.metadata(path, follow: true) else fail io.error(path, :missing)

  // There's no answer for a symbolic link, so ask about the file that it leads to.
  is_open_for_writing = io.is_open_for_writing(path)
    else io.is_open_for_writing(file_details.resolve_inside(folder, region.file_name(), :follow))
  Stamp { stat, status_changed: details.changed, is_open_for_writing }
}

fn error_at(path: Path, problem: Problem) -> Error { Error { path: path.display(), problem } }
