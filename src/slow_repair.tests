// A plain model of check and repair, from a folder's bytes to the report, and worlds to try it on.
// It reads tables by itself, and shares only the encoding of a record with the tool.
import crc
import ./geometry { Position }
import ./record { Record }
import ./samples { SavedChunks, at, files_holding }
import ./world { Chunk, Link, Object }

// ## Generated folders

// These are in the order of their files' names, which isn't that of their numbers.
pub table Zone | x: Int {
  west         | -1
  far_east     | 10
  east         | 2
}

fn Zone.file_name(self) -> Text { "r.{@x}.0.region" }
fn Zone.position_of(self, slot: Int) -> Position { at(@x * 32 + slot % 32, slot / 32) }

pub type FewSlots = Int where 0 <= it <= 2
pub type ThingId = u8 where it <= 5
pub data Thing { zone: Zone, slot: FewSlots, is_portal: Bool, link: (ThingId, Zone, FewSlots)? }

pub type Harm =
  | flip_in_table(bit: u8)
  | flip_in_record(FewSlots, bit: u8)
  | cut(size: u16)
  | cut_in_record(FewSlots, size: u8)
  // These three make the table's checksum match.
  | copy_entry(source: FewSlots, target: FewSlots)
  | resize_entry(FewSlots, size: u16)
  | plant_record(Zone, source: FewSlots, target: FewSlots)

pub data Sketch {
  things: Map<ThingId, Thing>,
  trimmed: List<(Zone, FewSlots)>,
  deleted: Zone?,
  bare_slot: FewSlots,         // no player has changed the chunks in this one
  overwritten: (Zone, Zone)?,  // the first's file is copied over the second's
  harms: List<(Zone, Harm)>,
} where trimmed.size <= 3, harms.size <= 5

pub type Files = Map<Text, List<u8>>

// Each record takes one sector, and has the folder's name as its terrain.
pub fn Sketch.files(self, name: Str) -> Files {
  var chunks = SavedChunks()
  for zone in Zone.all {
    for slot in 0..3 {
      if @deleted == zone or @trimmed.has((zone, slot)) { continue }
      objects =
        @things.filter((_, thing) => thing.zone == zone and thing.slot == slot).map(object_of)
      chunk = Chunk { player_changes: u32((slot - @bare_slot).abs()), objects }
      position = zone.position_of(slot)
      chunks[position] = record.encode(Record { position, chunk, terrain: name })
    }
  }

  var files = Map.of_pairs(files_holding(name, chunks))
  if @overwritten is some((source, target))
      and files.get("{name}/{source.file_name()}") is some(file) {
    files["{name}/{target.file_name()}"] = file
  }

  for (zone, harm) in @harms {
    if edit files.get("{name}/{zone.file_name()}") is some(file) { apply(edit file, harm) }
  }

  files
}

fn object_of(id: ThingId, thing: Thing) -> Object {
  link =
    thing.link.map(((target, zone, slot)) => Link { id: target, position: zone.position_of(slot) })
  Object { id, kind: if thing.is_portal { :portal } else { :pet }, link }
}

fn apply(edit file: List<u8>, harm: Harm) {
  var size_left = file.size
  file.grow_to(20 * 512, 0)
  match harm {
    :flip_in_table(bit) => file[bit / 8] ^= u8(1) << (bit % 8)
    :flip_in_record(slot, bit) => file[(17 + slot) * 512 + bit / 8] ^= u8(1) << (bit % 8)
    :cut(size) => size_left = min(size_left, Int(size))
    :cut_in_record(slot, size) => size_left = min(size_left, (17 + slot) * 512 + size)
    :copy_entry(source, target) => file.store_be64(8 + target * 8, file.load_be64(8 + source * 8))
    :resize_entry(slot, size) => file.store_be32(12 + slot * 8, size)
    :plant_record(zone, source, target) => {
      bytes =
        record.encode(Record { position: zone.position_of(source), chunk: Chunk {}, terrain: [] })
      file[(17 + target) * 512..][..bytes.size].copy_from(bytes)
      file.store_be32(8 + target * 8, u32(17 + target))
      file.store_be32(12 + target * 8, u32(bytes.size))
    }
  }

  if harm is :copy_entry(_, _) | :resize_entry(_, _) | :plant_record(_, _, _) {
    file.store_be32(4, crc.crc32(0, file[8..8200]))
  }

  file.truncate(size_left)
}

// ## check

pub data Findings {
  sound: SavedChunks = Map(),
  tables: List<Text> = [],
  damaged: List<Position> = [],
  in_doubt: List<Position> = [],
}

pub fn examine(files: Files, name: Str) -> Findings {
  var found = Findings {}
  for zone in Zone.all {
    file = files.get("{name}/{zone.file_name()}") else continue
    var sectors = List<Int>(), unsound = List<Position>(), listed = List<Position>()
    var has_stranger = false
    for slot in 0..1024 {
      position = zone.position_of(slot)
      sector = Int(file.be32(8 + slot * 8) else 0)
      size = Int(file.be32(12 + slot * 8) else 0)
      bytes = file.slice(sector * 512, sector * 512 + size) else []
      owner = if sector >= 17 { owner_of(bytes) } else { none }
      if owner is some(place) and (place.x >> 5, place.z >> 5) != (zone.x, 0) {
        has_stranger = true
      }

      if owner == position {
        found.sound[position] = bytes
        for used in 0..size.ceil_div(512) { sectors.push(sector + used) }
      } else {
        unsound.push(position)
        if size > 0 { listed.push(position) }
      }
    }

    if file.size < 8200
        or not file.starts_with("WTR1")
        or file.be32(4) != crc.crc32(0, file[8..8200])
        or Set.of(sectors).size < sectors.size
        or has_stranger {
      found.tables.push(zone.file_name())
      found.in_doubt += unsound
    } else {
      found.damaged += listed
    }
  }

  found
}

fn owner_of(bytes: [u8]) -> Position? {
  found = record.decode(bytes) catch _ { return none }
  found.position
}

pub fn Findings.report(self) -> List<Text> {
  section("Damaged tables", @tables)
    + section("Damaged chunks", @damaged.map(position => "{position}"))
    + ["Sound: {@sound.size.with_noun("chunk", "chunks")}."]
}

fn heading(title: Str, count: Int) -> Text {
  if count == 0 { "{title}: none" } else { "{title}: {count.with_commas()}" }
}

fn section(title: Str, items: [Text]) -> List<Text> {
  [heading(title, items.size)] + items.map(item => "  {item}")
}

// ## repair

pub data Outcome {
  chunks: SavedChunks,
  report: List<Text>,
  has_unfilled_damage: Bool,
  has_only_in_backups: Bool,
}

type Objects = List<(Position, Object)>

pub fn repair(files: Files, name: Str, backups: [Text]) -> Outcome {
  found = examine(files, name)
  var chunks = copy found.sound, report = found.report(), left_out = List<(Position, Text)>()
  for backup in backups {
    var taken = 0, changed = 0
    for position, bytes in examine(files, backup).sound {
      if chunks.has(position) or not (found.damaged + found.in_doubt).has(position) { continue }
      var saved = record.decode(bytes), there = objects_in(chunks)
      for object in replace(edit saved.chunk.objects, []) {
        if there.first_where(((_, other)) => other.id == object.id) is some((place, _)) {
          left_out.push((position, "{describe(position, object)} is already at {place}"))
        } else {
          saved.chunk.objects.push(object)
          there.push((position, object))
        }
      }

      chunks[position] = record.encode(saved)
      taken += 1
      if saved.chunk.player_changes > 0 { changed += 1 }
    }

    report.push(
      "From {backup}: {taken.with_noun("chunk", "chunks")} ({changed} changed by a player)."
    )
  }

  lost = found.damaged.filter(position => not chunks.has(position))
  in_doubt = found.in_doubt.count(position => not chunks.has(position))
  report += section("Lost chunks", lost.map(position => "{position}"))
  report.push(heading("Slots still in doubt", in_doubt))
  only_in_backups = list_only_in_backups(files, backups, chunks)
  if only_in_backups.size > 0 {
    report += section("Changed chunks that only a backup has", only_in_backups)
  }

  report += section("Objects left out, because they would be duplicated", in_order(left_out))
  report += section("Broken portals and other links", in_order(broken_links(chunks)))
  Outcome {
    chunks,
    report,
    has_unfilled_damage: lost.size + in_doubt > 0,
    has_only_in_backups: only_in_backups.size > 0,
  }
}

fn list_only_in_backups(files: Files, backups: [Text], repaired: SavedChunks) -> List<Text> {
  var lines = List<(Position, Text)>()
  for backup in backups {
    for position, bytes in examine(files, backup).sound {
      if record.decode(bytes).chunk.player_changes > 0
          and not repaired.has(position)
          and lines.all(((listed, _)) => listed != position) {
        lines.push((position, "{position} in {backup}"))
      }
    }
  }

  in_order(lines)
}

fn objects_in(chunks: SavedChunks) -> Objects {
  var objects = Objects()
  for position, bytes in chunks {
    objects += record.decode(bytes).chunk.objects.map(object => (position, object))
  }

  objects
}

fn broken_links(chunks: SavedChunks) -> List<(Position, Text)> {
  objects = objects_in(chunks)
  objects.filter_map(((position, object)) => {
    link = try object.link
    partner =
      objects.first_where(((place, other)) => Link { id: other.id, position: place } == link)
    fault = if partner is some((_, other)) {
      if object.kind != :portal or other.link == Link { id: object.id, position } { return none }
      "that doesn't lead back"
    } else if chunks.has(link.position) {
      "that object isn't there"
    } else {
      "that chunk doesn't exist"
    }

    (position, "{describe(position, object)} links to #{link.id} at {link.position}, but {fault}")
  })
}

fn describe(position: Position, object: Object) -> Text {
  "{object.kind.name} #{object.id} at {position}"
}

fn in_order(lines: [(Position, Text)]) -> List<Text> {
  var ordered = List<Text>()
  for zone in Zone.all {
    for slot in 0..3 {
      for (position, line) in lines {
        if position == zone.position_of(slot) { ordered.push(line) }
      }
    }
  }

  ordered
}
