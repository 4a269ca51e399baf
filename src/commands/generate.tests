// Tests of `worldtrim generate`.
import server/scenarios { read_file_bytes, run_command }
import ../main { with_empty_disk }

test "a seed always gives the same world, which the other commands can read" with scenarios {
  with_empty_disk(() => {
    for arguments in ["-o a", "-o b", "-o c --seed 2"] {
      expect run_command("generate --radius 3 --days 2 {arguments}").exit_code == 0
    }

    expect read_file_bytes("a/r.0.0.region") == read_file_bytes("b/r.0.0.region")
    expect read_file_bytes("a/r.0.0.region") != read_file_bytes("c/r.0.0.region")
    expect run_command("trim a -o small").exit_code == 0
  })
}

test "generate refuses impossible numbers" with scenarios {
  with_empty_disk(() => {
    option = each(
      "--players 0",
      "--players 92337203685477580",
      "--days -1",
      "--radius -1",
      "--radius 2147483648",
    )
    expect run_command("generate -o a {option}").exit_code == 2
  })
}
