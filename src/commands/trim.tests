// Tests of `worldtrim trim`.
import file_details
import io
import sim
import system
import tasks
import server/scenarios { read_file_bytes, run_command, write_file }
import ../geometry { Rectangle }
import ../main {
  GameFiles, OpenFiles, chunks_of, exists, is_saved, legend, printed, put, refusal, region_files,
  village, village_summary, with_empty_disk, with_village, worth_keeping,
}
import ../samples { Near, SmallChunk, at, files_of, holding, small_world }
import ../world { Chunk, Link, Object, World }

// ## What's kept

test "trim copies what's worth keeping, and leaves the world alone" with scenarios {
  with_village(() => {
    expect run_command("trim w --out small")
      == printed([village_summary, "Wrote small: 19.0 KiB, from 28.5 KiB."])
    expect is_saved("small", worth_keeping()) and read_file_bytes("small/r.0.-1.region") is none
    expect is_saved("w", village())
  })
}

test "a wider margin or a shorter visit keeps more" with scenarios {
  with_village(() => {
    expect run_command("trim w -o all {each("--margin 6", "--min-visit 0s")}").exit_code == 0
    expect is_saved("all", village())
  })
}

test "the default margin is four chunks" with scenarios {
  with_empty_disk(() => {
    near = Map.of_pairs([(at(0, 0), Chunk { player_changes: 1 }), (at(4, 4), Chunk {})])
    put("farm", near)
    put("farm", Map.of_pairs([(at(-5, 0), Chunk {})]))
    expect run_command("trim farm -o small").exit_code == 0
    expect is_saved("small", near) and read_file_bytes("small/r.-1.0.region") is none
  })
}

fn with_generated_world(scene: fn()) {
  with_empty_disk(() => {
    expect run_command("generate --out world --seed 7 --days 30 --players 2 --radius 24")
      == printed(["Wrote world: 1,370 chunks, 2.5 MiB."])
    scene()
  })
}

test "a worn-out lake is dropped from the map and from the copy" with scenarios {
  with_generated_world(() => {
    counts = """
      Keeping 326 of 1,370 chunks: 24 changed by a player, 284 in the margin, 14 visited, 4 linked.
      Dropping 36 chunks in 15,-3 to 18,5.
      """
    expect run_command("map world --area 11,-5 19,5 --drop 15,-3 18,5") == printed([
      "Chunks 11,-5 to 19,5, 1 by 1 to a square. North is up.",
      "-5 ++++++++. . . . .",
      "-4 ++++++++. . oo. .",
      "-3 ++. . . . . . . .",
      "-2 ++. . . . . . . .",
      "-1 ++. . . . . . . .",
      " 0 ++oo. . . . . . .",
      " 1 oooo. . . . . . .",
      " 2 . . . . . . . . .",
      " 3 . . . . . . . . .",
      " 4 . . . . . . . . .",
      " 5 . . . . . . . . .",
      legend,
      counts,
    ])
    expect run_command("trim world --out small --drop 15,-3 18,5")
      == printed([counts, "Wrote small: 747.0 KiB, from 2.5 MiB."])
    expect run_command("check small")
      == printed(["Damaged tables: none", "Damaged chunks: none", "Sound: 326 chunks."])
    expect not chunks_of("small").any((place, _) => 15 <= place.x <= 18 and -3 <= place.z <= 5)
  })
}

test "a rectangle is dropped even if every visit counts, and may be tiny, undrawn or empty"
    with scenarios {
  with_generated_world(() => {
    expect run_command("trim world --out wide --min-visit 0s --drop -8,-9 -18,-13") == printed([
      "Keeping 1,343 of 1,370 chunks: 24 changed by a player, 284 in the margin, 1,035 visited, 0 linked.",
      "Dropping 27 chunks in -18,-13 to -8,-9.",
      "Wrote wide: 2.5 MiB, from 2.5 MiB.",
    ])
    expect run_command("map world --area 6,10 9,13 --drop 17,3 17,3") == printed([
      "Chunks 6,10 to 9,13, 1 by 1 to a square. North is up.",
      "10 . . . .",
      "11 . . oo.",
      "12 . oooo.",
      "13 . . . .",
      legend,
      "Keeping 330 of 1,370 chunks: 24 changed by a player, 284 in the margin, 18 visited, 4 linked.",
      "Dropping 1 chunk in 17,3 to 17,3.",
    ])
    expect run_command("trim world --out plain --drop 100,100 120,90") == printed([
      "Keeping 331 of 1,370 chunks: 24 changed by a player, 284 in the margin, 19 visited, 4 linked.",
      "Dropping 0 chunks in 100,90 to 120,100.",
      "Wrote plain: 753.0 KiB, from 2.5 MiB.",
    ])
  })
}

test "dropping the whole grid spares a home, its margin and its portal's far end" with scenarios {
  with_village(() => {
    expect run_command("trim w -o small --drop 2147483647,-2147483648 -2147483648,2147483647")
      == printed([
        "Keeping 3 of 6 chunks: 1 changed by a player, 1 in the margin, 0 visited, 1 linked.",
        "Dropping 3 chunks in -2147483648,-2147483648 to 2147483647,2147483647.",
        "Wrote small: 18.5 KiB, from 28.5 KiB.",
      ])
    expect is_saved("small", worth_keeping().filter((position, _) => position != at(7, 0)))
  })
}

test "a trim keeps a home's pet that has moved since the backup" with scenarios {
  with_empty_disk(() => {
    pet = Object { id: 2, kind: :pet }
    old_bed = Object { id: 1, kind: :bed, link: Link { id: 2, position: at(0, 0) } }
    new_bed = Object { ..old_bed, link: Link { id: 2, position: at(50, 50) } }
    home = Chunk { player_changes: 1 }
    away = (at(50, 50), holding([pet]))
    put("then", Map.of_pairs([(at(0, 0), Chunk { ..home, objects: [old_bed, pet] })]))
    put("now", Map.of_pairs([(at(0, 0), Chunk { ..home, objects: [new_bed] }), away]))
    expect run_command("restore now then --area 0,0 0,0 -o new").stdout
      .contains("  bed #1 at 0,0 links to #2 at 0,0, but that object isn't there\n")

    expect run_command("trim new -o small") == printed([
      "Keeping 2 of 2 chunks: 1 changed by a player, 0 in the margin, 0 visited, 1 linked.",
      "Wrote small: 18.0 KiB, from 18.0 KiB.",
    ])
    expect is_saved("small", Map.of_pairs([(at(0, 0), Chunk { ..home, objects: [old_bed] }), away]))
  })
}

test "a trim keeps a portal that isn't where a kept one says" with scenarios {
  with_empty_disk(() => {
    expect run_command("generate --out world --seed 12 --days 30 --players 2 --radius 20")
      == printed(["Wrote world: 1,403 chunks, 3.5 MiB."])
    expect run_command("generate --out backup --seed 10 --days 30 --players 1 --radius 20")
      == printed(["Wrote backup: 838 chunks, 2.4 MiB."])
    expect run_command("restore world backup --area 0,-20 20,20 --out mended") == printed([
      "Restoring 743 chunks in 0,-20 to 20,20.",
      "Not in the backup, so left alone: 51 chunks (0 changed by a player).",
      "Chunks that lose player changes: 11",
      "  4,-17 goes from 187 to 0",
      "  4,-5 goes from 137 to 0",
      "  2,-4 goes from 187 to 0",
      "  3,-4 goes from 557 to 0",
      "  3,-3 goes from 311 to 0",
      "  4,-3 goes from 515 to 0",
      "  3,-2 goes from 198 to 0",
      "  5,-2 goes from 40 to 0",
      "  2,-1 goes from 357 to 0",
      "  5,-1 goes from 59 to 0",
      "  6,-1 goes from 309 to 0",
      "Objects left out, because they would be duplicated: 5",
      "  portal #8 at 5,-20 is already at -2,12",
      "  bed #1 at 10,-2 is already at -4,7",
      "  chest #2 at 10,-2 is already at -4,7",
      "  cart #4 at 8,3 is already at -4,7",
      "  pet #3 at 20,15 is already at -4,7",
      "Objects removed with the chunks that are replaced: 4",
      "  chest #11 at 4,-17",
      "  portal #13 at 4,-17",
      "  portal #9 at 2,-1",
      "  portal #12 at 6,-1",
      "Broken portals and other links: 2",
      "  portal #10 at -4,-9 links to #9 at 2,-1, but that object isn't there",
      "  portal #7 at 12,-3 links to #8 at 5,-20, but that object isn't there",
      "Wrote mended: 4.1 MiB.",
    ])
    expect run_command("trim mended --margin 1 --out small") == printed([
      "Keeping 116 of 1,564 chunks: 26 changed by a player, 64 in the margin, 22 visited, 4 linked.",
      "Wrote small: 355.0 KiB, from 4.1 MiB.",
    ])
    expect run_command("map mended --margin 1 --area -3,11 -1,13") == printed([
      "Chunks -3,11 to -1,13, 1 by 1 to a square. North is up.",
      "11 . . .",
      "12 . @@.",
      "13 . . .",
      legend,
      "Keeping 116 of 1,564 chunks: 26 changed by a player, 64 in the margin, 22 visited, 4 linked.",
    ])
    kept = chunks_of("small")
    expect kept.has(at(-2, 12)) and not kept.has(at(-2, 11))
  })
}

test "a trim keeps a portal that links to a kept object, and the chunk that it names"
    with scenarios {
  with_empty_disk(() => {
    expect run_command("generate --out world --seed 12 --days 30 --players 2 --radius 20")
      == printed(["Wrote world: 1,403 chunks, 3.5 MiB."])
    expect run_command("generate --out other --seed 6 --days 20 --players 2 --radius 20")
      == printed(["Wrote other: 1,131 chunks, 3.1 MiB."])
    expect run_command("restore world other --area 0,-20 20,20 --out mended2") == printed([
      "Restoring 613 chunks in 0,-20 to 20,20.",
      "Not in the backup, so left alone: 143 chunks (1 changed by a player).",
      "Chunks that lose player changes: 10",
      "  4,-5 goes from 137 to 0",
      "  2,-4 goes from 187 to 0",
      "  3,-4 goes from 557 to 0",
      "  3,-3 goes from 311 to 0",
      "  4,-3 goes from 515 to 0",
      "  3,-2 goes from 198 to 0",
      "  5,-2 goes from 40 to 0",
      "  2,-1 goes from 357 to 0",
      "  5,-1 goes from 59 to 0",
      "  6,-1 goes from 309 to 0",
      "Objects left out, because they would be duplicated: 6",
      "  chest #14 at 7,-4 is already at -2,5",
      "  cart #4 at 1,3 is already at -4,7",
      "  portal #11 at 7,8 is already at 4,-17",
      "  pet #3 at 4,9 is already at -4,7",
      "  bed #1 at 6,9 is already at -4,7",
      "  chest #2 at 6,9 is already at -4,7",
      "Objects removed with the chunks that are replaced: 4",
      "  bed #5 at 4,-3",
      "  chest #6 at 4,-3",
      "  pet #7 at 4,-3",
      "  portal #12 at 6,-1",
      "Broken portals and other links: 4",
      "  portal #10 at -4,-9 links to #9 at 2,-1, but that object isn't there",
      "  portal #13 at 4,-17 links to #12 at 6,-1, but that object isn't there",
      "  portal #16 at 7,-4 links to #15 at -3,6, but that object isn't there",
      "  portal #17 at 7,7 links to #18 at -8,-2, but that object isn't there",
      "Wrote mended2: 3.9 MiB.",
    ])
    expect run_command("trim mended2 --margin 1 --out small2") == printed([
      "Keeping 144 of 1,526 chunks: 26 changed by a player, 95 in the margin, 18 visited, 5 linked.",
      "Wrote small2: 379.0 KiB, from 3.9 MiB.",
    ])
    kept = chunks_of("small2")
    expect kept.has(at(-4, -9)) and kept.has(at(2, -1))
  })
}

// ## Agreement with the map

test "the map agrees with a trim that has the same options" with scenarios {
  with_village(() => {
    option = each("--margin 0", "--margin 6", "--min-visit 299s", "--min-visit 1h")
    promised = run_command("map w {option}").stdout.lines().last()
    expect promised != village_summary
    expect run_command("trim w -o small {option}").stdout.lines()[0] == promised
  })
}

test "a map shows just what a trim keeps, and both count what it drops" (
  chunks: List<SmallChunk>,
  a: (Near, Near),
  b: (Near, Near),
  counts_every_visit: Bool,
) with scenarios {
  world = small_world(chunks)
  if world.is_empty() { return }  // It would have no files.

  min_visit = if counts_every_visit { "0s" } else { "1m" }
  options = "--margin 1 --min-visit {min_visit} --drop {a.0},{a.1} {b.0},{b.1}"
  with_empty_disk(() => {
    put("land", world)
    drawn = run_command("map land --area -3,-3 3,3 {options}").stdout.lines().map(line => "{line}")
    trimmed = run_command("trim land -o small {options}")
    kept = if exists("small") { chunks_of("small") } else { World() }
    for position, _ in world {
      symbol = drawn[position.z + 4][3 + 2 * (position.x + 3)]
      expect if kept.has(position) { "#+o@".has(symbol) } else { symbol == '.' }
    }

    area = Rectangle(at(a.0, a.1), at(b.0, b.1))
    dropped = world.count((position, _) => area.has(position) and not kept.has(position))
    expect drawn[9].starts_with("Keeping {kept.size} of ")
    expect drawn[10] == "Dropping {dropped.with_noun("chunk", "chunks")} in {area}."
    if kept.is_empty() {
      expect trimmed
        == refusal("nothing would be kept. Try a lower --min-visit or a smaller --drop")
    } else {
      expect trimmed.stdout.starts_with("{drawn[9]}\n{drawn[10]}\nWrote ")
        and is_saved("small", kept)
    }
  })
}

// ## Refusals, warnings and help

test "trim says what it won't do" with scenarios {
  with_village(() => {
    expect run_command("trim x -o small") == refusal("x: no such file or folder")
    expect run_command("trim w -o w") == refusal("w already exists. Choose a new folder for --out")
    expect run_command("trim w -o w/small")
      == refusal("w/small is inside w. Choose a folder elsewhere for --out")
    expect run_command("trim w -o no/small") == refusal("no/small: no such file or folder")
    expect run_command("trim w -o small --margin -1").exit_code == 2

    put("wild", Map.of_pairs([(at(0, 0), Chunk {})]))
    expect run_command("trim wild -o small")
      == refusal("nothing would be kept. Try a lower --min-visit")

    write_file("w/r.5.5.region", "junk")
    expect run_command("trim w -o small")
      == refusal("w/r.5.5.region: it isn't a region file, or its header is cut short")
    expect read_file_bytes("small/r.0.0.region") is none
  })
}

test "a trim that would drop everything is refused" with scenarios {
  with_empty_disk(() => {
    put("lake", Map.of_pairs([(at(0, 0), Chunk { visit_seconds: 999 })]))
    expect run_command("trim lake -o small --drop 0,0 0,0")
      == refusal("nothing would be kept. Try a lower --min-visit or a smaller --drop")
    expect not exists("small")
  })
}

test "a missing or malformed corner is a wrong command line" with scenarios {
  with_village(() => {
    corners = each("15,-3 18", "15,-3", "", "a,b 18,5", "15,-3 2147483648,5")
    outcome = run_command("{each("trim w --out never", "map w")} --drop {corners}")
    expect outcome.exit_code == 2 and outcome.stdout == "" and outcome.stderr.contains("--drop")
    expect not exists("never")
  })
}

test "trim warns of files that it leaves behind" with scenarios {
  with_village(() => {
    write_file("w/notes.txt", "")
    expect run_command("trim w -o small").stderr
      == "worldtrim: warning: notes.txt isn't a region file, and won't be copied\n"
    expect is_saved("small", worth_keeping())
  })
}

test "the help describes --drop" with scenarios {
  with_empty_disk(() => {
    expect run_command("{each("trim", "map")} --help").stdout
      .contains("--drop X,Z X,Z    drop this rectangle, however long it was visited.")
  })
}

// ## A running game

// A game that saves through a memory mapping keeps the file open, until it quits.
type Saving = plainly | with_old_time | through_mapping | through_mapping_then_quitting

fn save_as_game(saving: Saving, name: Str, bytes: [u8]) {
  host = scenarios.main_host()
  match saving {
    :plainly => write_file(name, bytes)
    :with_old_time => host.run_function(() => {
      path = system.any_path(name)
      before = io.stat(path) else panic("the game saves a region that's there")
      write_file(name, bytes)
      file_details.set_times(path, before.modified, before.modified)
    })
    // This leaves all of the file's times alone.
    :through_mapping | :through_mapping_then_quitting =>
      host.edit_disk(disk => disk.files[name] = bytes)
  }
}

test "a home that's built during a trim is kept, or else the trim fails"
    with scenarios, GameFiles = OpenFiles {} {
  with_village(() => {
    hut = Map.of_pairs([(at(6, -1), Chunk { player_changes: 1 })])
    (name, bytes) = files_of("w", hut)[0]
    saving = each(Saving.all)
    is_mapped = saving is :through_mapping | :through_mapping_then_quitting
    if is_mapped {
      GameFiles.add(
        scenarios.main_host().run_function(() => io.open_to_write(system.any_path(name)))
      )
    }

    operation = each(1..=120)
    (outcome, was_in_time) = sim.pause_at_file_operation(
      operation,
      1m,
      () => run_command("trim w -o small"),
      _ => {
        _ = tasks.sleep(1s)
        save_as_game(saving, name, bytes)
        if saving == :through_mapping_then_quitting { GameFiles.close() }
        region_files().size < 5  // The world has three, and the finished copy has two.
      },
    )

    if operation == 120 { expect was_in_time is none }  // So no operation was left out.
    if outcome.exit_code != 0 {
      problem = if is_mapped {
        "{name}: another program has it open for writing"
      } else {
        "w: it changed while it was being read"
      }

      expect outcome == refusal("{problem}. Stop the game and try again")
      expect region_files().size == 3
    } else if was_in_time == true {
      expect is_saved("small", hut)
    }
  })
}
