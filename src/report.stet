// Puts results into words.
import ./aftermath { BrokenLink, Setback }
import ./damage { Damage }
import ./geometry { Position, Rectangle }
import ./keep { Plan, Reason }
import ./region { Region, slot_of }
import ./repair { Repair }
import ./unique_world { Duplicate, UniqueWorld }
import ./world { Object, World }

const duplicates_title = "Objects left out, because they would be duplicated"
const broken_links_title = "Broken portals and other links"

pub fn plan_summary(world: World, plan: Plan) -> Text {
  counts = Reason.all.map(
    reason => "{plan.count((_, each) => each == reason).with_commas()} {reason.description}"
  )
  "Keeping {plan.size.with_commas()} of {chunks(world.size)}: {counts.join(", ")}."
}

// The plan's summary, and then what it leaves out of the rectangle to drop, if there is one.
pub fn trim_summary(world: World, plan: Plan, drop: Rectangle?) -> Text {
  summary = plan_summary(world, plan)
  area = drop else return summary
  dropped = world.count((position, _) => area.has(position) and not plan.has(position))
  "{summary}\nDropping {chunks(dropped)} in {area}."
}

pub fn restore_summary(
  present: World,
  backup: World,
  area: Rectangle,
  merged: UniqueWorld,
) -> Text {
  restored = backup.count((position, _) => area.has(position))
  var lines: List<Text> = ["Restoring {chunks(restored)} in {area}."]
  unsaved = present.filter((position, _) => area.has(position) and not backup.has(position))
  if not unsaved.is_empty() {
    lines.push("Not in the backup, so left alone: {chunks_and_changes(unsaved)}.")
  }

  setbacks = aftermath.setbacks(present, merged.world)
    .sorted_by(setback => file_order(setback.position))
    .map(describe_setback)
  if not setbacks.is_empty() {
    lines.push(section("Chunks that lose player changes", setbacks))
  }

  duplicates = merged.duplicates.map(describe_duplicate)
  lost = aftermath.lost_objects(present, merged.world)
    .map(placed => describe(placed.object, placed.position))
  broken_before = Set.of(aftermath.broken_links(present).map(link => link.source.object))
  broken = aftermath.broken_links(merged.world)
    .map(link => describe_broken(link, broken_before.has(link.source.object)))
  lines.push(section(duplicates_title, duplicates))
  lines.push(section("Objects removed with the chunks that are replaced", lost))
  lines.push(section(broken_links_title, broken))
  lines.join("\n")
}

pub fn check_summary(sound: World, damage: Damage) -> Text {
  lines = [
    section("Damaged tables", damage.tables.map(region => region.file_name())),
    section("Damaged chunks", damage.chunks.map(position => position.text())),
    "Sound: {chunks(sound.size)}.",
  ]
  lines.join("\n")
}

// `names` has each backup's name, as it was typed.
pub fn repair_summary(repair: Repair, names: [Str]) -> Text {
  var lines: List<Text> = [check_summary(repair.present.world, repair.damage)]
  for index, backup in repair.backups {
    lines.push("From {names[index]}: {chunks_and_changes(backup.world)}.")
  }

  in_doubt = repair.slots_in_doubt()
  only_in_backups = repair.only_in_backups.entry_list()
    .sorted_by(entry => file_order(entry.key))
    .map(entry => "{entry.key} in {names[entry.value]}")
  duplicates = repair.merged.duplicates
    .sorted_by(duplicate => file_order(duplicate.position))
    .map(describe_duplicate)
  broken = aftermath.broken_links(repair.merged.world)
    .sorted_by(link => file_order(link.source.position))
    .map(link => describe_broken(link, was_broken: false))
  lines.push(section("Lost chunks", repair.lost_chunks().map(position => position.text())))
  lines.push("Slots still in doubt: {if in_doubt == 0 { "none" } else { in_doubt.with_commas() }}")
  if not only_in_backups.is_empty() {
    lines.push(section("Changed chunks that only a backup has", only_in_backups))
  }

  lines.push(section(duplicates_title, duplicates))
  lines.push(section(broken_links_title, broken))
  lines.join("\n")
}

fn file_order(position: Position) -> (Text, Int) {
  (Region.containing(position).file_name(), slot_of(position))
}

fn section(title: Str, items: [Text]) -> Text {
  if items.is_empty() {
    "{title}: none"
  } else {
    "{title}: {items.size.with_commas()}\n  {items.join("\n  ")}"
  }
}

fn describe(object: Object, position: Position) -> Text {
  "{object.kind.name} #{object.id} at {position}"
}

fn describe_setback(setback: Setback) -> Text {
  "{setback.position} goes from {setback.before.with_commas()} to {setback.after.with_commas()}"
}

fn describe_duplicate(duplicate: Duplicate) -> Text {
  "{describe(duplicate.object, duplicate.position)} is already at {duplicate.kept_at}"
}

fn describe_broken(broken: BrokenLink, was_broken: Bool) -> Text {
  source = describe(broken.source.object, broken.source.position)
  note = if was_broken { " (already broken)" } else { "" }
  "{source} links to #{broken.link.id} at {broken.link.position}, but {broken.fault.description}{note}"
}

fn chunks_and_changes(world: World) -> Text {
  changed = world.count((_, chunk) => chunk.is_changed())
  "{chunks(world.size)} ({changed.with_commas()} changed by a player)"
}

pub fn chunks(count: Int) -> Text { count.with_noun("chunk", "chunks") }

pub fn bytes(count: Int) -> Text {
  (unit, name) = if count < 1 << 20 {
    (1 << 10, "KiB")
  } else if count < 1 << 30 {
    (1 << 20, "MiB")
  } else {
    (1 << 30, "GiB")
  }

  "{(F64(count) / F64(unit)).to_fixed(1)} {name}"
}

expect bytes(9216) == "9.0 KiB" and bytes(3 << 19) == "1.5 MiB" and bytes(40 << 30) == "40.0 GiB"
