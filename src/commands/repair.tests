// Tests of `worldtrim repair`.
import server/scenarios { CommandResult, read_file_bytes, run_command, write_file }
import ../main {
  cart, check_change_is_noticed, chunks_of, exists, flip, found_damage, is_saved, printed, put,
  refusal, region_files, village, with_empty_disk, with_two_ages, with_village,
}
import ../offsets { in_last_entry_size, in_record, in_table_checksum }
import ../report
import ../samples { at, files_holding, holding, portal, saved_chunks }
import ../slow_repair { Harm, Sketch, Zone }
import ../world { Chunk, Object, World }

const only_reported = "Nothing was written. Add --out FOLDER to write the repaired world."

const dog = Object { id: 8, kind: :pet }

fn survivors() -> World {
  Map.of_pairs([
    (at(0, 0), holding([cart])),
    (at(42, 3), holding([portal(1, 2, at(41, 3)), portal(6, 7, at(0, 0))])),
  ])
}

// In `now`, the table of region 0,0 is damaged, and so are the chunks at 39,3 to 41,3. Monday's
// chunk at 39,3 is damaged too.
fn with_damage(scene: fn()) {
  with_empty_disk(() => {
    var now = survivors()
    for x in 39..=41 { now[at(x, 3)] = Chunk {} }
    put("now", now)
    flip("now/r.0.0.region", in_table_checksum)
    for index in 0..3 { flip("now/r.1.0.region", in_record(index, :visit_seconds)) }

    monday = Map.of_pairs([
      (at(0, 0), Chunk {}),
      (at(39, 3), Chunk {}),
      (at(40, 3), Chunk { player_changes: 1, objects: [dog, cart] }),
      (at(43, 3), Chunk {}),
      (at(70, 0), Chunk {}),
    ])
    put("monday", monday, "old")
    flip("monday/r.1.0.region", in_record(0, :visit_seconds))

    sunday = Map.of_pairs([
      (at(1, 0), holding([dog, portal(4, 5, at(70, 0))])),
      (at(39, 3), Chunk {}),
      (at(40, 3), Chunk {}),
    ])
    put("sunday", sunday, "older")
    scene()
  })
}

const repair_report = """
  Damaged tables: 1
    r.0.0.region
  Damaged chunks: 3
    39,3
    40,3
    41,3
  Sound: 2 chunks.
  From monday: 1 chunk (1 changed by a player).
  From ./sunday/: 2 chunks (0 changed by a player).
  From monday: 0 chunks (0 changed by a player).
  Lost chunks: 1
    41,3
  Slots still in doubt: 1,022
  Objects left out, because they would be duplicated: 2
    pet #8 at 1,0 is already at 40,3
    cart #3 at 40,3 is already at 0,0
  Broken portals and other links: 3
    portal #4 at 1,0 links to #5 at 70,0, but that chunk doesn't exist
    portal #1 at 42,3 links to #2 at 41,3, but that chunk doesn't exist
    portal #6 at 42,3 links to #7 at 0,0, but that object isn't there
  """

fn unfilled_damage_refusal() -> CommandResult {
  refusal(
    "what's lost or still in doubt might be a home. Leave out --out to see the report, "
      + "then name more backups or add --accept-loss"
  )
}

fn only_in_backups_refusal() -> CommandResult {
  refusal(
    "the copy would lack changed chunks that only a backup has. Leave out --out to see the "
      + "report, then restore them or add --accept-loss"
  )
}

fn both_losses_refusal() -> CommandResult {
  refusal(
    "the copy would lack changed chunks that only a backup has, and what's lost or still in doubt "
      + "might be a home. Leave out --out to see the report, or add --accept-loss"
  )
}

// ## The copy and the report

test "without --out, repair only reports what each backup fills, and what's lost" with scenarios {
  with_damage(() => {
    before = region_files()
    expect run_command("repair now monday ./sunday/ monday")
      == printed([repair_report, only_reported])
    expect region_files() == before
  })
}

test "within a backup, the object that's first by file name survives, and lists go that way too"
    with scenarios {
  with_empty_disk(() => {
    put("then", Map.of_pairs([(at(64, 0), holding([dog])), (at(320, 0), holding([dog, dog]))]))
    for name in ["2.0", "10.0"] { write_file("now/r.{name}.region", "") }
    expect run_command("repair now then").stdout
      .contains("  pet #8 at 320,0 is already at 320,0\n  pet #8 at 64,0 is already at 320,0\n")
  })
}

test "a repair keeps the sound chunks, and fills each gap from the first backup that can"
    with scenarios {
  with_damage(() => {
    var expected = region_files()
    expect run_command("repair now monday ./sunday/ monday -o new --accept-loss")
      == printed([repair_report, "Wrote new: 19.5 KiB."])

    monday = Map.of_pairs([(at(40, 3), Chunk { player_changes: 1, objects: [dog] })])
    sunday = Map.of_pairs([(at(1, 0), holding([portal(4, 5, at(70, 0))])), (at(39, 3), Chunk {})])
    var chunks = saved_chunks(survivors(), "rock")
    for position, bytes in saved_chunks(monday, "old") { chunks[position] = bytes }
    for position, bytes in saved_chunks(sunday, "older") { chunks[position] = bytes }
    for (path, bytes) in files_holding("new", chunks) { expected[path] = bytes }
    expect region_files() == expected
    expect run_command("check new").exit_code == 0
  })
}

test "a sound world is simply copied, and takes nothing from a backup" with scenarios {
  with_damage(() => {
    put("w", village())
    expect run_command("repair w sunday -o new") == printed([
      "Damaged tables: none",
      "Damaged chunks: none",
      "Sound: 6 chunks.",
      "From sunday: 0 chunks (0 changed by a player).",
      "Lost chunks: none",
      "Slots still in doubt: none",
      "Objects left out, because they would be duplicated: none",
      "Broken portals and other links: none",
      "Wrote new: 28.5 KiB.",
    ])
    expect is_saved("new", village())
  })
}

test "a generated world with an overwritten file is repaired from two backups" with scenarios {
  with_empty_disk(() => {
    expect run_command("generate --out world --seed 5 --days 30 --players 2 --radius 20")
      == printed(["Wrote world: 1,139 chunks, 2.5 MiB."])
    expect run_command("generate --out early --seed 5 --days 4 --players 2 --radius 20")
      == printed(["Wrote early: 495 chunks, 988.0 KiB."])
    expect run_command("generate --out late --seed 5 --days 14 --players 2 --radius 20")
      == printed(["Wrote late: 798 chunks, 1.6 MiB."])

    write_file("world/r.-1.0.region", "oops\n")
    expect run_command("check world") == found_damage([
      "Damaged tables: 1",
      "  r.-1.0.region",
      "Damaged chunks: none",
      "Sound: 801 chunks.",
    ])

    write_file("late/r.0.0.region", "WTR1")
    expect run_command("repair world late early") == printed([
      "Damaged tables: 1",
      "  r.-1.0.region",
      "Damaged chunks: none",
      "Sound: 801 chunks.",
      "From late: 153 chunks (13 changed by a player).",
      "From early: 0 chunks (0 changed by a player).",
      "Lost chunks: none",
      "Slots still in doubt: 871",
      "Objects left out, because they would be duplicated: 2",
      "  cart #8 at -3,0 is already at 4,14",
      "  pet #3 at -4,2 is already at 6,14",
      "Broken portals and other links: 3",
      "  portal #24 at -5,-11 links to #23 at -2,0, but that object isn't there",
      "  portal #18 at -9,-7 links to #17 at -1,2, but that object isn't there",
      "  portal #21 at 2,0 links to #20 at -6,3, but that object isn't there",
      only_reported,
    ])
    expect run_command("repair world early late --out fixed") == unfilled_damage_refusal()
      and not exists("fixed")
    expect run_command("repair world early late --out fixed --accept-loss") == printed([
      "Damaged tables: 1",
      "  r.-1.0.region",
      "Damaged chunks: none",
      "Sound: 801 chunks.",
      "From early: 74 chunks (5 changed by a player).",
      "From late: 79 chunks (1 changed by a player).",
      "Lost chunks: none",
      "Slots still in doubt: 871",
      "Objects left out, because they would be duplicated: 4",
      "  cart #8 at -3,0 is already at 4,14",
      "  pet #7 at -2,1 is already at 12,16",
      "  pet #3 at -4,2 is already at 6,14",
      "  cart #4 at -4,2 is already at 4,-6",
      "Broken portals and other links: 4",
      "  portal #24 at -5,-11 links to #23 at -2,0, but that object isn't there",
      "  portal #18 at -9,-7 links to #17 at -1,2, but that object isn't there",
      "  portal #13 at -4,9 links to #12 at -6,0, but that object isn't there",
      "  portal #21 at 2,0 links to #20 at -6,3, but that object isn't there",
      "Wrote fixed: 2.0 MiB.",
    ])
    expect run_command("check fixed")
      == printed(["Damaged tables: none", "Damaged chunks: none", "Sound: 954 chunks."])
    for name in ["r.-1.-1.region", "r.0.-1.region", "r.0.0.region"] {
      expect read_file_bytes("fixed/{name}") == read_file_bytes("world/{name}")
    }
  })
}

// ## --accept-loss

test "one lost chunk needs --accept-loss, until a backup fills it" with scenarios {
  with_village(() => {
    put("then", village())
    flip("w/r.0.0.region", in_record(0, :first_identity))
    expect run_command("repair w -o new") == unfilled_damage_refusal() and not exists("new")
    expect run_command("repair w then -o new").exit_code == 0 and is_saved("new", village())
  })
}

test "one slot in doubt needs --accept-loss, until a backup fills it" with scenarios {
  with_empty_disk(() => {
    full = Map.of_pairs(List.filled_by(1024, slot => (at(slot % 32, slot / 32), Chunk {})))
    put("now", full)
    put("then", full)
    flip("now/r.0.0.region", in_last_entry_size)
    expect run_command("repair now").stdout.contains("Lost chunks: none\nSlots still in doubt: 1\n")
    expect run_command("repair now -o new") == unfilled_damage_refusal() and not exists("new")
    expect run_command("repair now then -o new").exit_code == 0 and is_saved("new", full)
  })
}

test "a home that only a backup has is listed, needs --accept-loss, and isn't brought back"
    with scenarios {
  with_two_ages(() => {
    expect run_command("restore now other --area -1,-3 -1,-3 --out bare").exit_code == 0
    (first, second) = each(("bare", "now"), ("now", "bare"))
    findings = """
      Damaged tables: none
      Damaged chunks: none
      Sound: 866 chunks.
      From {first}: 0 chunks (0 changed by a player).
      From {second}: 0 chunks (0 changed by a player).
      Lost chunks: none
      Slots still in doubt: none
      Changed chunks that only a backup has: 1
        14,-2 in {first}
      Objects left out, because they would be duplicated: none
      Broken portals and other links: none
      """
    command = "repair then {first} {second}"
    expect run_command(command) == printed([findings, only_reported])
    expect run_command("{command} --out fixed") == only_in_backups_refusal() and not exists("fixed")
    expect run_command("{command} --out fixed --accept-loss")
      == printed([findings, "Wrote fixed: 1.1 MiB."])
    expect chunks_of("fixed") == chunks_of("then")
  })
}

test "what only a backup has goes by file and slot, and names the first where it's sound and changed"
    with scenarios {
  with_village(() => {
    home = Chunk { player_changes: 1 }
    put("a", Map.of_pairs([(at(64, 1), home), (at(65, 0), home), (at(320, 0), Chunk {})]))
    flip("a/r.2.0.region", in_record(0, :visit_seconds))
    put("b", Map.of([at(64, 1), at(65, 0), at(320, 0), at(1, 1)], position => (position, home)))
    expect run_command("repair w a ./b/").stdout
      .contains("only a backup has: 3\n  320,0 in ./b/\n  65,0 in ./b/\n  64,1 in a\nObjects")

    flip("w/r.0.0.region", in_record(0, :visit_seconds))
    expect run_command("repair w a -o new") == both_losses_refusal() and not exists("new")
  })
}

// ## Other refusals, and warnings

test "a repair is refused if sound chunks share an identity, or if it would leave no chunks"
    with scenarios {
  with_damage(() => {
    put("now", Map.of_pairs([(at(-9, 0), holding([cart]))]))
    options = each("", "-o new", "-o new --accept-loss")
    expect run_command("repair now monday {options}")
      == refusal("#3 is already at both -9,0 and 0,0, and a repair changes no sound chunk")

    write_file("gone/r.5.5.region", "oops")
    expect run_command("repair gone monday {options}")
      == refusal("the repaired world would have no chunks")
    expect not exists("new")
  })
}

test "a repair's --out can't be an input or inside one, even a backup that gives nothing"
    with scenarios {
  with_damage(() => {
    put("w", village())
    name = each("w", "monday", "sunday")
    expect run_command("repair w monday sunday -o {name} --accept-loss")
      == refusal("{name} already exists. Choose a new folder for --out")
    expect run_command("repair w monday sunday -o {name}/new --accept-loss")
      == refusal("{name}/new is inside {name}. Choose a folder elsewhere for --out")
  })
}

test "a repair fails if the world or any backup changes before the copy is finished"
    with scenarios {
  with_damage(() => {
    put("spare", Map.of_pairs([(at(99, 99), Chunk {})]))
    input = each("now", "monday", "spare")  // Nothing is taken from the last.
    check_change_is_noticed(
      "repair now monday spare -o new --accept-loss",
      input,
      last_operation: 240,
    )
  })
}

test "repair warns of the world's other files, and not of a backup's" with scenarios {
  with_damage(() => {
    write_file("now/notes.txt", "")
    write_file("monday/diary.txt", "")
    expect run_command("repair now monday").stderr
      == "worldtrim: warning: notes.txt isn't a region file, and won't be copied\n"
  })
}

// ## Against a plain model

fn compare_with_slow_repair(now: Sketch, first: Sketch, second: Sketch) {
  var files = now.files("now")
  for path, bytes in first.files("first") { files[path] = bytes }
  for path, bytes in second.files("second") { files[path] = bytes }
  expected = slow_repair.repair(files, "now", ["first", "second"])
  with_empty_disk(() => {
    for path, bytes in files { write_file(path, bytes) }
    var expected_files = region_files()
    consent = each("", "--accept-loss")
    outcome = run_command("repair now first second -o new {consent}")
    if expected.chunks.is_empty() {
      expect outcome == refusal("the repaired world would have no chunks")
    } else if expected.has_unfilled_damage and consent == "" {
      expect outcome
        == if expected.has_only_in_backups {
          both_losses_refusal()
        } else {
          unfilled_damage_refusal()
        }
    } else if expected.has_only_in_backups and consent == "" {
      expect outcome == only_in_backups_refusal()
    } else {
      saved = files_holding("new", expected.chunks)
      size = report.bytes(saved.sum(((_, bytes)) => bytes.size))
      expect outcome == printed([expected.report.join("\n"), "Wrote new: {size}."])
      expect run_command("check new").exit_code == 0
      for (path, bytes) in saved { expected_files[path] = bytes }
    }

    expect region_files() == expected_files
  })
}

test "a repair's files and report match a plain model" (now: Sketch, first: Sketch, second: Sketch)
    with scenarios {
  compare_with_slow_repair(now, first, second)
}

// Generated folders seldom go this far.
test "a repair matches the model when no folder has a sound chunk" with scenarios {
  emptied = Sketch {
    things: Map(),
    trimmed: [],
    deleted: none,
    bare_slot: 0,
    overwritten: none,
    harms: Zone.all.map(zone => (zone, Harm.cut(0))),
  }

  compare_with_slow_repair(emptied, emptied, emptied)
}
