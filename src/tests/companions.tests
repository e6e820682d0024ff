// Which files go into a save, and under what names.
import file_details
import io
import server/scenarios { CommandResult, read_file, run_command, write_file }
import ./helpers/checks { files_below, holds_work, names_in, printed, saved_as, stranded_path }
import ./helpers/studio { below_here, homeward, in_studio, on_machine, plug_in, save_as, unplug }

test "a companion from elsewhere goes beside the scene, unless its name is taken" with scenarios {
  in_studio(() => {
    write_file("library/sky.hdr", "sky")
    write_file("library/shot.blend", "another")
    expect save_as("ann", "library/sky.hdr ./work/shot.blend") == printed("saved shot as v001")
    expect read_file("film/shot/v001/sky.hdr") == "sky"
    expect save_as("ann", "library/shot.blend") == CommandResult {
      exit_code: 1,
      stderr: "homeward: NOT SAVED: two of the files would both be saved as shot.blend\n",
    }
  })
}

test "a companion folder is saved with all that's below it" with scenarios {
  in_studio(() => {
    write_file("work/maps/deep/elm.png", "elm")
    write_file("work/.homeward.json", "an old record")
    write_file("library/skies/noon.hdr", "noon")
    expect homeward("save work/shot.blend {each("work/maps/", "work")} library/skies")
      == printed("saved shot as v001")
    expect holds_work("film/shot/v001", "one")
    expect read_file("film/shot/v001/maps/deep/elm.png") == "elm"
    expect read_file("film/shot/v001/skies/noon.hdr") == "noon"
  })
}

test "nothing is saved if a companion is missing" with scenarios {
  in_studio(() => {
    expect save_as("ann", "work/gone.png") == CommandResult {
      exit_code: 1,
      stderr: "homeward: NOT SAVED: \"work/gone.png\": no such file or folder\n",
    }

    expect names_in("film").is_empty()
  })
}

test "a link in a companion folder isn't silently left out" with scenarios {
  in_studio(() => {
    on_machine(() => file_details.make_symlink("oak.png", "work/maps/elm.png"))
    result = save_as("ann", "work/maps")
    expect result.exit_code == 1 and result.stderr.contains("elm.png")
    expect names_in("film").is_empty()
  })
}

fn refused_as_clash(name: Str) -> CommandResult {
  CommandResult {
    exit_code: 1,
    stderr: "homeward: NOT SAVED: two of the files would both be saved as {name}\n",
  }
}

test "a file and a folder of one name are refused before any folder is tried" with scenarios {
  in_studio(() => {
    write_file("a/maps", "x")
    write_file("b/maps/oak.png", "oak")
    expect homeward("save work/shot.blend a/maps b/maps") == refused_as_clash("maps")
    expect names_in("film").is_empty()
  })
}

// Writes a file, and returns the companion that has it saved as `name`.
fn companion_for(folder: Str, name: Str) -> Text {
  write_file("{folder}/{name}", folder)
  "{folder}/{name.cut('/').0}"
}

test "any two companions are both saved, unless a file's name is needed twice" with scenarios {
  set_time_limit(120s)
  in_studio(() => {
    names: List<Text> = ["maps", "maps/oak", "maps/oak/1/2", "maps/oak.png", "maps-old/oak"]
    first = names[each(0..5)]
    second = (names + ["shot.blend/oak", ".homeward.json/oak"])[each(0..7)]
    result =
      homeward("save work/shot.blend {companion_for("a", first)} {companion_for("b", second)}")

    files: List<Text> = [".homeward.json", "shot.blend", first, second]
    clash = files.first_where(file => files.count(other => "{other}/".starts_with("{file}/")) > 1)
    if clash is some(name) {
      expect result == refused_as_clash(name) and names_in("film").is_empty()
    } else {
      expect result == printed("saved shot as v001")
      expect read_file("film/shot/v001/{first}") == "a"
        and read_file("film/shot/v001/{second}") == "b"
    }
  })
}

test "a companion can't take the record's name" with scenarios {
  in_studio(() => {
    write_file("work/.homeward.json", "an old record")
    expect save_as("ann", "work/.homeward.json") == CommandResult {
      exit_code: 1,
      stderr: "homeward: NOT SAVED: two of the files would both be saved as .homeward.json\n",
    }
  })
}

test "a fallback inside a companion folder doesn't put earlier saves in a new one" with scenarios {
  in_studio(() => {
    on_machine(() => io.make_folders("work/fallback"))
    command = "-p film -f work/fallback save work/shot.blend work"
    unplug("film")
    _ = stranded_path(run_command(command))
    _ = stranded_path(run_command(command))
    plug_in("film")
    expect run_command(command).stdout.ends_with("saved shot as v003\n")
    expect names_in(each("film/shot/v002", "film/shot/v003")) == ["maps", "shot.blend"]
  })
}

test "wherever saves are kept, each holds all of the artist's files and no other" with scenarios {
  set_time_limit(120s)
  in_studio(() => {
    project = each("film", "work/film", "work", "link")
    fallback = each("usb", "work/maps", "work", "link/maps")
    on_machine(() => file_details.make_symlink("work", "link"))

    // These are the artist's, though they look like saves.
    stranded = "stranded-00000000-0000-4000-8000-000000000000"
    for folder in ["props/v001", "props/copy", "maps/old/{stranded}", "maps/old/v002"] {
      write_file("work/{folder}/prop.blend", "prop")
    }

    for folder in ["props/copy", "maps/old/v002"] {
      write_file("work/{folder}/.homeward.json", "an old record")
    }

    expected = files_below("work")

    expect run_command("-p {project} init") == CommandResult {}
    for scene in ["shot", "prop", "shot"] {
      command = "-p {project} -f {fallback} save work/shot.blend work --name {scene}"
      expect files_below("{project}/{scene}/{saved_as(run_command(command))}") == expected

      // This one is stranded, since it can't get the scene's lock.
      _lock = on_machine(() => io.lock(below_here("{project}/{scene}/.homeward-lock")))
      expect files_below(saved_as(run_command(command))) == expected
    }
  })
}

test "a scene's own folder is saved without its versions, and another's with them" with scenarios {
  in_studio(() => {
    expect save_as("ann", "--name prop").exit_code == 0
    write_file("film/shot/shot.blend", "scene")
    for _ in 0..2 {
      expect homeward("save film/shot/shot.blend film/shot film/prop").exit_code == 0
    }

    expect files_below("film/shot/v002")
      == ["prop/v001/maps/oak.png", "prop/v001/shot.blend", "shot.blend"]
  })
}
