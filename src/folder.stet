// Reads a world's folder, one region at a time.
import io
import ./geometry { Position }
import ./record
import ./region { Region, extension, slot_count }
import ./sectors { Records }
import ./world { World }

pub type Folder {
  pub readonly path: Path,
  pub readonly world: World,
  pub readonly other_names: List<Text>,  // what the folder holds besides region files
  files: Map<Region, io.Stat>,
}

pub data Error { path: Text, problem: Problem }

pub type Problem =
  | no_regions
  | bad_name
  | bad_table(sectors.Damage)
  | bad_chunk(Position, record.Damage)
  | misplaced_chunk(Position)
  | changed

pub Error is Shown {
  fn text(self) -> Text {
    message: Text = match @problem {
      :no_regions => "there are no region files here"
      :bad_name => "a region file has to be named r.X.Z{extension}"
      :bad_table(damage) => damage.message
      :bad_chunk(position, damage) => "the chunk at {position} {damage.message}"
      :misplaced_chunk(position) => "the slot for {position} holds some other chunk"
      :changed => "it changed while it was being read. Stop the game and try again"
    }

    "{@path}: {message}"
  }
}

// Checks every chunk. Any damage is a failure, since a chunk that can't be read might be a home.
pub fn Folder.open(path: Path) -> Folder {
  claim if succeeds { result.path == path }

  (files, other_names) = list(path)
  if files.is_empty() { fail error_at(path, :no_regions) }

  var world = World()
  for region, _ in files {
    (_, chunks) = read_region(path, region)
    for position, chunk in chunks { world[position] = chunk }
  }

  Folder { path, world, other_names, files }
}

// The size of the region files, in bytes.
pub fn Folder.size(self) -> Int { @files.values().sum(stat => stat.size) }

// Reads a region again, and checks that it still has the chunks that `world` says it has.
pub fn Folder.records(self, region: Region) -> Records {
  if not @files.has(region) { return List.filled(slot_count, List<u8>()) }

  (records, chunks) = read_region(@path, region)
  if not region.is_same_in(@world, chunks) { fail error_at(@path, :changed) }
  records
}

// Notices a region that was added, removed or saved since the folder was opened. That covers those
// that aren't read again, where a player may just have built something.
pub fn Folder.check_unchanged(self) {
  (files, _) = list(@path)
  if files != @files { fail error_at(@path, :changed) }
}

pub fn chunks_in(region: Region, records: Records) -> World fails Problem {
  var chunks = World()
  for slot, bytes in records {
    if bytes.is_empty() { continue }
    position = region.position_of(slot)
    found = record.decode(bytes) catch damage { fail :bad_chunk(position, damage) }
    if found.position != position { fail :misplaced_chunk(position) }
    chunks[position] = found.chunk
  }

  chunks
}

fn read_region(folder: Path, region: Region) -> (Records, World) {
  path: Path = "{folder}/{region.file_name()}"
  file = io.read(path)
  records = sectors.decode(file) catch damage { fail error_at(path, :bad_table(damage)) }
  chunks = chunks_in(region, records) catch problem { fail error_at(path, problem) }
  (records, chunks)
}

fn list(folder: Path) -> (Map<Region, io.Stat>, List<Text>) {
  var files = Map<Region, io.Stat>(), other_names = List<Text>()
  for name in io.list_names(folder) {
    if name.ends_with(extension) {
      path: Path = "{folder}/{name}"
      region = Region.from_file_name(name) else fail error_at(path, :bad_name)
      files[region] = io.stat(path) else fail io.error(path, :missing)
    } else {
      other_names.push(name)
    }
  }

  (files, other_names)
}

fn error_at(path: Path, problem: Problem) -> Error { Error { path: path.display(), problem } }
