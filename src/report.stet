// Puts results into words.
import ./aftermath { BrokenLink, Setback }
import ./damage { Damage }
import ./geometry { Position, Rectangle }
import ./keep { Plan, Reason }
import ./region { Region, slot_of }
import ./repair { Repair }
import ./unique_world { Duplicate, UniqueWorld }
import ./world { Object, World }

const duplicates_title = "Objects left out, because they would be duplicated"
const broken_links_title = "Broken portals and other links"

// The `Keeping` line, which the picture shows by itself.
pub fn kept_counts(world: World, plan: Plan) -> Text {
  counts = Reason.all.map(
    reason => "{plan.count((_, each) => each == reason).with_commas()} {reason.description}"
  )
  "Keeping {plan.size.with_commas()} of {chunks(world.size)}: {counts.join(", ")}."
}

// What a trim and the text map print. It has a `Dropping` line too, if there's a rectangle to drop.
pub fn kept_and_dropped_counts(world: World, plan: Plan, drop: Rectangle?) -> Text {
  kept = kept_counts(world, plan)
  area = drop else return kept
  dropped = world.count((position, _) => area.has(position) and not plan.has(position))
  "{kept}\nDropping {chunks(dropped)} in {area}."
}

// No list needs sorting. The first three each come from one folder, which was read in file order.
// The broken links follow `merged`, which has the chunks that stay and then the restored ones.
pub fn restore_summary(
  present: World,
  backup: World,
  area: Rectangle,
  merged: UniqueWorld,
) -> Text {
  restored = backup.count((position, _) => area.has(position))
  var lines: List<Text> = ["Restoring {chunks(restored)} in {area}."]
  unsaved = present.filter((position, _) => area.has(position) and not backup.has(position))
  if not unsaved.is_empty() {
    lines.push("Not in the backup, so left alone: {chunks_and_changes(unsaved)}.")
  }

  setbacks = aftermath.setbacks(present, merged.world).map(describe_setback)
  duplicates = merged.duplicates.map(describe_duplicate)
  lost = aftermath.lost_objects(present, merged.world)
    .map(placed => describe(placed.object, placed.position))
  broken_before = Set.of(aftermath.broken_links(present).map(link => link.source.object))
  broken = aftermath.broken_links(merged.world)
    .map(link => describe_broken(link, broken_before.has(link.source.object)))
  add_section_if_any(edit lines, "Chunks that lose player changes", setbacks)
  add_section(edit lines, duplicates_title, duplicates)
  add_section(edit lines, "Objects removed with the chunks that are replaced", lost)
  add_section(edit lines, broken_links_title, broken)
  lines.join("\n")
}

pub fn check_summary(sound: World, damage: Damage) -> Text {
  var lines = List<Text>()
  add_section(edit lines, "Damaged tables", damage.tables.map(region => region.file_name()))
  add_section(edit lines, "Damaged chunks", damage.chunks.map(position => position.text()))
  lines.push("Sound: {chunks(sound.size)}.")
  lines.join("\n")
}

// `names` has each backup's name, as it was typed.
pub fn repair_summary(repair: Repair, names: [Str]) -> Text {
  var lines: List<Text> = [check_summary(repair.present.world, repair.damage)]
  for index, backup in repair.backups {
    lines.push("From {names[index]}: {chunks_and_changes(backup.world)}.")
  }

  // These three come from several folders, so they have to be put in file order.
  only_in_backups = repair.only_in_backups.entry_list()
    .sorted_by(entry => file_order(entry.key))
    .map(entry => "{entry.key} in {names[entry.value]}")
  duplicates = repair.merged.duplicates
    .sorted_by(duplicate => file_order(duplicate.position))
    .map(describe_duplicate)
  broken = aftermath.broken_links(repair.merged.world)
    .sorted_by(link => file_order(link.source.position))
    .map(link => describe_broken(link, was_broken: false))
  add_section(edit lines, "Lost chunks", repair.lost_chunks().map(position => position.text()))
  lines.push(heading("Slots still in doubt", repair.slots_in_doubt()))
  add_section_if_any(edit lines, "Changed chunks that only a backup has", only_in_backups)
  add_section(edit lines, duplicates_title, duplicates)
  add_section(edit lines, broken_links_title, broken)
  lines.join("\n")
}

fn file_order(position: Position) -> (Text, Int) {
  (Region.containing(position).file_name(), slot_of(position))
}

fn heading(title: Str, count: Int) -> Text {
  if count == 0 { "{title}: none" } else { "{title}: {count.with_commas()}" }
}

fn add_section(edit lines: List<Text>, title: Str, items: [Text]) {
  lines.push(heading(title, items.size))
  if not items.is_empty() { lines.push("  {items.join("\n  ")}") }
}

// Leaves an empty list out, where `add_section` would say "none".
fn add_section_if_any(edit lines: List<Text>, title: Str, items: [Text]) {
  if not items.is_empty() { add_section(edit lines, title, items) }
}

fn describe(object: Object, position: Position) -> Text {
  "{object.kind.name} #{object.id} at {position}"
}

fn describe_setback(setback: Setback) -> Text {
  "{setback.position} goes from {setback.before.with_commas()} to {setback.after.with_commas()}"
}

fn describe_duplicate(duplicate: Duplicate) -> Text {
  "{describe(duplicate.object, duplicate.position)} is already at {duplicate.kept_at}"
}

fn describe_broken(broken: BrokenLink, was_broken: Bool) -> Text {
  source = describe(broken.source.object, broken.source.position)
  note = if was_broken { " (already broken)" } else { "" }
  "{source} links to #{broken.link.id} at {broken.link.position}, but {broken.fault.description}{note}"
}

fn chunks_and_changes(world: World) -> Text {
  changed = world.count((_, chunk) => chunk.is_changed())
  "{chunks(world.size)} ({changed.with_commas()} changed by a player)"
}

pub fn chunks(count: Int) -> Text { count.with_noun("chunk", "chunks") }

pub fn bytes(count: Int) -> Text {
  (unit, name) = if count < 1 << 20 {
    (1 << 10, "KiB")
  } else if count < 1 << 30 {
    (1 << 20, "MiB")
  } else {
    (1 << 30, "GiB")
  }

  "{(F64(count) / F64(unit)).to_fixed(1)} {name}"
}

expect bytes(9216) == "9.0 KiB" and bytes(3 << 19) == "1.5 MiB" and bytes(40 << 30) == "40.0 GiB"
