// Fills a world's damaged chunks, and its slots in doubt, from backups.
import ./backup_record
import ./damage { Damage }
import ./folder { Folder }
import ./geometry { Position }
import ./output
import ./region { Region, slot_count, slot_of }
import ./sectors { Records }
import ./unique_world { AlreadyDuplicated, UniqueWorld, has_unique_ids }
import ./world { World }

pub type Repair {
  pub readonly present: Folder,
  pub readonly damage: Damage,
  // Each has only the chunks that were taken from it, so many backups need no more memory than one.
  pub readonly backups: List<Folder>,
  pub readonly merged: UniqueWorld,
  // Where `merged` has no chunk but a backup has a changed one, with the first such backup's index.
  pub readonly only_in_backups: Map<Position, Size>,
}
  // Every sound chunk is kept, and no backup's takes its place.
  claim every position, chunk in @present.world { @merged.world.get(position) == chunk }
  claim every backup in @backups {
    every position, _ in backup.world { not @present.world.has(position) }
  }
  // Nothing is added, except where there's damage.
  claim every position, _ in @merged.world {
    @present.world.has(position) or @damage.covers(position)
  }
  // What only a backup has is missing from the copy, and no later backup can fill it.
  claim every position, _ in @only_in_backups {
    not @merged.world.has(position) and not @damage.covers(position)
  }

// A repair's rules, in terms of what was read and what's saved. Consent waives the last two.
pub spec fn keeps_every_chunk(sound: World, saved: World) -> Bool {
  every position, chunk in sound { saved.get(position) == chunk }
}

pub spec fn leaves_no_gap(damage: Damage, saved: World) -> Bool {
  every position: Position {
    if damage.covers(position) { saved.has(position) }
  }
}

pub spec fn has_chunk_at_every_change(sound: World, saved: World) -> Bool {
  every position, chunk in sound {
    if chunk.player_changes > 0 { saved.has(position) }
  }
}

// Starts with the world's sound chunks.
pub fn Repair.new(take present: Folder, take damage: Damage) -> Repair fails AlreadyDuplicated {
  claim if has_unique_ids((old present).world) { succeeds }
  claim if succeeds {
    identical((result.present, result.damage), (old present, old damage))
  }

  merged =
    UniqueWorld.keeping(present.world, _ => true, why_both_stay: "a repair changes no sound chunk")
  Repair { present, damage, backups: [], merged, only_in_backups: Map() }
}

// Takes the chunks that are still needed, and nothing else. Any other changed chunk that the world
// lacks is only noted, since it may have been removed on purpose.
pub fn Repair.fill_from(edit self, backup: Folder) {
  claim every position: Position {
    if @damage.covers(position)
        and not (old @merged.world).has(position)
        and backup.world.get(position) is some(chunk) {
      @merged.accounts_for(position, chunk)
    } else {
      @merged.world.get(position) == (old @merged.world).get(position)
    }
  }

  // A position keeps the first backup that it's noted for.
  claim every position: Position {
    is_noted = backup.world.get(position) is some(chunk)
      and chunk.player_changes > 0
      and not @merged.world.has(position)
      and not (old @only_in_backups).has(position)
    @only_in_backups.get(position)
      == if is_noted { old @backups.size } else { (old @only_in_backups).get(position) }
  }

  claim every other: Folder {
    if (old self).has_input(other) { @has_input(other) }
  }

  claim @has_input(backup)
  claim identical((@present, @damage), (old @present, old @damage))

  taken = backup.only(position => @damage.covers(position) and not @merged.world.has(position))
  for position, chunk in taken.world {
    invariant every other: Position {
      (taken.world.has(other) and not _rest.has(other))
        or @merged.world.get(other) == (old @merged.world).get(other)
    }

    invariant every done, added in taken.world {
      _rest.has(done) or @merged.accounts_for(done, added)
    }

    @merged.add(position, chunk)
  }

  for position, chunk in backup.world {
    if chunk.is_changed()
        and not @merged.world.has(position)
        and not @only_in_backups.has(position) {
      @only_in_backups[position] = @backups.size
    }
  }

  @backups.push(taken)
}

pub spec fn Repair.has_input(self, input: Folder) -> Bool {
  @present.is_same_listing(input) or any backup in @backups { backup.is_same_listing(input) }
}

pub fn Repair.lost_chunks(self) -> Set<Position> {
  @damage.chunks.filter(position => not @merged.world.has(position))
}

pub fn Repair.slots_in_doubt(self) -> Int {
  @damage.tables.keys().sum(region => empty_slots(@merged.world, region))
}

fn empty_slots(world: World, region: Region) -> Int {
  claim 0 <= result <= slot_count
  claim if result == 0 {
    every slot in 0..slot_count { world.has(region.position_of(slot)) }
  }

  var count = 0
  for slot in 0..slot_count {
    if not world.has(region.position_of(slot)) { count += 1 }
  }

  count
}

// Whether nothing is lost or still in doubt.
fn Repair.fills_all_damage(self) -> Bool {
  claim every position: Position {
    if result and @damage.covers(position) { @merged.world.has(position) }
  }

  // Counting a region's slots reaches each of its positions.
  prove every position: Position {
    Region.containing(position).position_of(slot_of(position)) == position
  }

  @lost_chunks().is_empty() and @slots_in_doubt() == 0
}

// Why a copy needs the user's consent.
pub type Loss = unfilled_damage | only_in_backups | both

pub Loss is Shown {
  fn text(self) -> Text {
    match self {
      :unfilled_damage =>
        "what's lost or still in doubt might be a home. Leave out --out to see the report, "
          + "then name more backups or add --accept-loss"
      :only_in_backups =>
        "the copy would lack changed chunks that only a backup has. Leave out --out to see the "
          + "report, then restore them or add --accept-loss"
      :both =>
        "the copy would lack changed chunks that only a backup has, and what's lost or still in "
          + "doubt might be a home. Leave out --out to see the report, or add --accept-loss"
    }
  }
}

fn Repair.loss(self) -> Loss? {
  match (@fills_all_damage(), @only_in_backups.is_empty()) {
    (true, true) => none
    (false, true) => :unfilled_damage
    (true, false) => :only_in_backups
    (false, false) => :both
  }
}

// Returns the size of the copy, in bytes. Fails with any loss that isn't accepted.
pub fn Repair.save(self, out: Path, accept_loss: Bool) -> Int {
  claim if succeeds { output.save(out: out) returned _ }

  claim before output.save(_, _, protected, _) {
    every input: Folder {
      if @has_input(input) {
        any source in protected { source.is_same_listing(input) }
      }
    }
  }

  // A sound chunk is written with the bytes that were read from the world.
  claim before output.add_region(_, region, records) {
    any Folder.salvaged_records(source, which) returned sound {
      identical(source, @present) and which == region and every slot in 0..slot_count {
        if @present.world.has(region.position_of(slot)) { records[slot] == sound[slot] }
      }
    }
  }

  if not accept_loss and @loss() is some(loss) { fail loss }

  var sources: List<read Folder> = [@present]
  for backup in @backups { sources.push(backup) }
  output.save(out, @merged.world, sources, region => @records(region))
}

fn Repair.records(self, region: Region) -> Records {
  var records = @present.salvaged_records(region)
  for backup in @backups {
    for slot, saved in backup.salvaged_records(region) {
      if saved.is_empty() { continue }
      records[slot] = backup_record.with_chunk(saved, @merged.world[region.position_of(slot)])
    }
  }

  records
}
