// Tests of `worldtrim check`.
import server/scenarios { run_command, write_file }
import ../main {
  cart, flip, found_damage, printed, put, refusal, region_files, village, with_empty_disk,
  with_village,
}
import ../offsets { in_record, in_table_checksum }
import ../samples { at, holding }
import ../slow_repair { Sketch }
import ../world { Chunk }

test "check passes a world that opens, even with duplicates or other files" with scenarios {
  with_empty_disk(() => {
    put("twins", Map.of_pairs([(at(0, 0), holding([cart, cart]))]))
    write_file("twins/notes.txt", "")
    expect run_command("check twins")
      == printed(["Damaged tables: none", "Damaged chunks: none", "Sound: 1 chunk."])
  })
}

test "check lists damage by file name and then by slot, and writes nothing" with scenarios {
  with_village(() => {
    ruins = [at(64, 1), at(65, 0), at(320, 0), at(-64, 0)]
    put("w", Map.of(ruins, position => (position, Chunk {})))
    for name in ["2.0", "10.0", "-2.0"] { flip("w/r.{name}.region", in_record(0, :visit_seconds)) }
    flip("w/r.2.0.region", in_record(1, :x))
    for name in ["3.9", "3.10", "-3.0"] { write_file("w/r.{name}.region", "") }
    flip("w/r.0.0.region", in_table_checksum)

    before = region_files()
    expect run_command("check w") == found_damage([
      "Damaged tables: 4",
      "  r.-3.0.region",
      "  r.0.0.region",
      "  r.3.10.region",
      "  r.3.9.region",
      "Damaged chunks: 4",
      "  -64,0",
      "  320,0",
      "  65,0",
      "  64,1",
      "Sound: 6 chunks.",
    ])
    expect region_files() == before
  })
}

test "reading past damage doesn't make a folder a world" with scenarios {
  with_village(() => {
    put("odd", village())
    write_file("odd/r.00.0.region", "")
    write_file("bare/notes.txt", "")
    (name, message) = each(
      ("odd", "odd/r.00.0.region: a region file has to be named r.X.Z.region"),
      ("bare", "bare: there are no region files here"),
      ("x", "x: no such file or folder"),
    )
    expect run_command("{each("check", "repair", "repair w w")} {name}") == refusal(message)
  })
}

test "check matches a plain model, and passes just the worlds that open" (now: Sketch)
    with scenarios {
  files = now.files("now")
  found = slow_repair.examine(files, "now")
  is_sound = found.tables.is_empty() and found.damaged.is_empty()
  with_empty_disk(() => {
    for path, bytes in files { write_file(path, bytes) }
    expect run_command("check now")
      == if is_sound { printed(found.report()) } else { found_damage(found.report()) }
    expect (run_command("map now --area 0,0 0,0").exit_code == 0) == is_sound
  })
}
