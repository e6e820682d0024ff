// These tests run the real main on a simulated machine.
import server/scenarios { CommandResult, main_host, read_file, run_command, write_file }

// Runs a test on a machine that has a project, and a scene with one companion.
fn in_studio(test_body: fn()) {
  scenarios.run(main, autostart: false, () => {
    expect homeward("init") == CommandResult {}
    write_work("one")
    test_body()
  })
}

fn homeward(arguments: Str) -> CommandResult { run_command("-p film {arguments}") }

fn write_work(text: Str) {
  write_file("work/shot.blend", "scene {text}")
  write_file("work/maps/oak.png", "map {text}")
}

fn save_as(artist: Str, options: Str = "") -> CommandResult {
  homeward("save work/shot.blend work/maps/oak.png --artist {artist} {options}")
}

fn printed(line: Str) -> CommandResult { CommandResult { stdout: "{line}\n" } }

fn holds_work(folder: Str, text: Str) -> Bool {
  read_file("{folder}/shot.blend") == "scene {text}"
    and read_file("{folder}/maps/oak.png") == "map {text}"
}

// Returns the names in a folder that aren't hidden.
fn names_in(folder: Path) -> List<Text> {
  names = main_host().run_function(() => io.list_names(folder) catch e { panic("{e}") })
  names.filter(name => not name.starts_with("."))
}

test "saves become numbered versions, which record where they came from" with scenarios {
  in_studio(() => {
    expect save_as("ann") == printed("saved shot as v001")
    write_work("two")
    expect save_as("bob", "--from v1") == printed("saved shot as v002")
    expect holds_work("film/shot/v001", "one") and holds_work("film/shot/v002", "two")
    expect read_file("film/shot/v002/.homeward.json") is some(record)
      and record.contains(`"came_from": "v001"`)
  })
}

test "a save that missed a colleague's version goes to the side" with scenarios {
  in_studio(() => {
    _ = save_as("ann")
    _ = save_as("bob", "--from v1")
    expect save_as("ann", "--from v1") == printed("saved shot as v001-side1")
  })
}

test "a version that was made or copied by hand is a colleague's" with scenarios {
  in_studio(() => {
    _ = save_as("ann")
    write_file("film/shot/v002/shot.blend", "by hand")
    if each(true, false) {
      record = read_file("film/shot/v001/.homeward.json") else panic("no record")
      write_file("film/shot/v002/.homeward.json", each(record, "damaged"))
    }

    expect save_as("ann", "--from v1") == printed("saved shot as v001-side1")
  })
}

test "a clock that goes back doesn't send a save to the side" with scenarios {
  in_studio(() => {
    _ = save_as("ann")
    scenarios.move_clock(-24h)
    expect save_as("ann") == printed("saved shot as v002")
  })
}

test "the artist is user@host by default" with scenarios {
  in_studio(() => {
    expect run_command("USER=ann -p film save work/shot.blend") == printed("saved shot as v001")
    expect run_command("USER=ann -p film save work/shot.blend") == printed("saved shot as v002")
    expect run_command("USER=bob -p film save work/shot.blend")
      == printed("saved shot as v000-side1")
  })
}

test "a companion from elsewhere goes beside the scene, unless its name is taken" with scenarios {
  in_studio(() => {
    write_file("library/sky.hdr", "sky")
    write_file("library/shot.blend", "another")
    expect save_as("ann", "library/sky.hdr ./work/shot.blend") == printed("saved shot as v001")
    expect read_file("film/shot/v001/sky.hdr") == "sky"
    expect save_as("ann", "library/shot.blend") == CommandResult {
      exit_code: 1,
      stderr: "homeward: NOT SAVED: two of the files would both be saved as shot.blend\n",
    }
  })
}

test "nothing is saved if a companion is missing" with scenarios {
  in_studio(() => {
    expect save_as("ann", "work/gone.png") == CommandResult {
      exit_code: 1,
      stderr: "homeward: NOT SAVED: \"work/gone.png\": no such file or folder\n",
    }

    expect names_in("film").is_empty()
  })
}

test "a wrong version or scene name is refused" with scenarios {
  in_studio(() => {
    expect save_as("ann", each("--from latest", "--name ../x", "--name .x", "--name ''")).exit_code
      == 2
  })
}
