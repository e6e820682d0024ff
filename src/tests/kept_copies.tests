// Fallback copies that have to stay, because they're damaged, worked in or not safely home.
import file_details
import io
import server/scenarios { CommandResult, main_host, read_file, run_command, write_file }
import /src/bundles
import /src/fallbacks
import /src/records
import ./helpers/checks {
  expect_next_versions, holds_work, names_in, printed, work_at_home, work_in_fallbacks,
}
import ./helpers/faults { pause_at_each_operation }
import ./helpers/fixtures { Hold, carry_home_by_hand, record_in }
import ./helpers/studio {
  below_here, homeward, in_studio, on_machine, plug_in, save_as, strand, strand_two_saves, unplug,
}

test "a damaged copy stays where it is, and the others come home" with scenarios {
  in_studio(() => {
    (first, _) = strand_two_saves()
    write_file("{first}/maps/oak.png", "map twO")
    result = homeward("return")
    expect result.exit_code == 1 and result.stderr.contains("can't be verified")
    expect names_in("film/shot") == ["v001", "v002"] and holds_work("film/shot/v002", "three")
    expect read_file("{first}/maps/oak.png") == "map twO"
  })
}

test "a copy stays while it has a stray file, or the bytes at home are wrong" with scenarios {
  in_studio(() => {
    (first, _) = strand_two_saves()
    write_file("{first}/shot.blend1", "somebody's backup")
    expect homeward("return").stderr.contains(`shot.blend1": not part of the save`)
    scenarios.remove_file("{first}/shot.blend1")

    write_file("film/shot/v002/shot.blend", "scene twO")
    result = homeward("return")
    expect result.exit_code == 1 and result.stdout == "" and holds_work(first, "two")
    expect read_file("film/shot/v002/shot.blend") == "scene twO"

    write_file("film/shot/v002/shot.blend", "scene two")
    expect homeward("return") == printed("shot is home as v002, from {first}")
    expect_next_versions()
  })
}

test "a copy stays while it has a stray file in a subfolder, or a link" with scenarios {
  in_studio(() => {
    (first, _) = strand_two_saves()
    bundle_name = first.trim_prefix("usb/")
    if each(true, false) {
      write_file("{first}/maps/elm.png", "somebody's work")
    } else {
      on_machine(() => file_details.make_symlink("oak.png", "usb/{bundle_name}/maps/elm.png"))
    }

    result = homeward("return")
    expect result.exit_code == 1 and result.stderr.contains(`elm.png": not part of the save`)
    expect work_at_home() == ["one", "two", "three"] and work_in_fallbacks() == ["two"]
  })
}

test "a save with a stray file is only announced when it's added and when its copy goes"
    with scenarios {
  in_studio(() => {
    unplug("film")
    path = strand("one")
    plug_in("film")
    write_file("{path}/.DS_Store", "x")
    is_home = "shot is home as v001, from {path}"
    (first, second) = (homeward("return"), homeward("return"))
    expect first.exit_code == 1 and first.stdout == "{is_home}\n"
    expect second == CommandResult { ..first, stdout: "" }
    expect second.stderr.contains("v001") and second.stderr.contains("{path}/.DS_Store")
    expect save_as("ann") == printed("saved shot as v002")

    scenarios.remove_file("{path}/.DS_Store")
    expect homeward("return") == printed(is_home) and work_in_fallbacks().is_empty()
  })
}

test "a version that's copied by hand doesn't keep its save's fallback copy there" with scenarios {
  in_studio(() => {
    unplug("film")
    path = strand("one")
    plug_in("film")
    write_file("{path}/stray", "This keeps the copy after the save has come home.")
    expect homeward("return").exit_code == 1
    scenarios.remove_file("{path}/stray")

    record = record_in("film/shot/v001")
    write_file("film/shot/v002/.homeward.json", record)
    write_file("film/shot/v002/shot.blend", "by hand")
    expect homeward("return") == printed("shot is home as v001, from {path}")
    expect work_in_fallbacks().is_empty() and read_file("film/shot/v002/shot.blend") == "by hand"
  })
}

test "whatever keeps a copy, only the runs that add it and remove it say that it's home"
    with scenarios {
  in_studio(() => {
    path = carry_home_by_hand()
    is_by_hand = each(false, true)
    if not is_by_hand { on_machine(() => io.remove_tree("film/shot")) }
    hold = each(Hold.all)
    file = hold.put_on(path)

    watcher = scenarios.start_command("-p film -f usb return --every 30s")
    scenarios.wait(100s)
    expect watcher.stdout().count("is home") == if is_by_hand or hold is :note { 0 } else { 1 }
    [line] = watcher.stderr().lines().map(each => copy each) else panic("{watcher.stderr()}")
    expect line.contains(path) and line.contains("v001") and line.contains(file else "denied")
    watcher.signal(:term)
    expect watcher.wait_for_exit(1s) is not none

    expect homeward("return") == CommandResult { exit_code: 1, stderr: "{line}\n" }
    expect homeward("save work/shot.blend {each("work", path)}/maps/oak.png --artist ann")
      == printed("saved shot as v002")

    if file is some(held_by) { scenarios.remove_file(held_by) }
    on_machine(() => file_details.chmod("usb", 0o755))
    expect homeward("return") == printed("shot is home as v001, from {path}")
    expect work_in_fallbacks().is_empty()
  })
}

// A run that tried to read one of these files would report that it couldn't.
test "a copy that has a stray file or a note isn't read again, and nor is its version"
    with scenarios {
  in_studio(() => {
    path = carry_home_by_hand()
    file = each(Hold.stray_file, :stray_file_below, :note).put_on(path) else panic("no file")
    folder = each(path, "film/shot/v001")
    on_machine(() => file_details.chmod(below_here("{folder}/shot.blend"), 0))
    result = homeward("return")
    expect result.exit_code == 1 and result.stderr.contains(file)
    expect not result.stderr.contains("denied")
  })
}

test "a copy that's edited while its save comes home isn't removed" with scenarios {
  in_studio(() => {
    unplug("film")
    path = strand("one")
    name = path.trim_prefix("usb/")
    record =
      on_machine(() => records.read(io.Folder.open_to_read("usb/{name}")) catch e { panic("{e}") })
    stranded = fallbacks.Stranded { fallback: "usb", name, record }

    write_file("{path}/shot.blend", "new work")
    main_host().run_function(() => { expect stranded.remove() fails bundles.Mismatch { .. } })
    expect read_file("{path}/shot.blend") == "new work"
  })
}

test "a copy that's edited while a return waits to remove it is kept" with scenarios {
  in_studio(() => {
    unplug("film")
    path = strand("one")
    plug_in("film")
    _lock = on_machine(() => io.lock("usb/"))
    run = scenarios.start_command("-p film -f usb return")
    scenarios.wait(1s)
    write_file("{path}/shot.blend", "new work")
    expect run.wait_for_exit(1m) == 1
    expect read_file("{path}/shot.blend") == "new work" and work_at_home() == ["one"]
  })
}

// The edit comes after the first check, so the copy loses its name and is given it back. If a power
// cut kept just the first of those renames, the next return would clear the copy out.
test "a copy that was given its name back keeps it through a power cut" with scenarios {
  in_studio(() => {
    unplug("film")
    path = strand("one")
    plug_in("film")
    file = "{path}/{each("shot.blend", "maps/elm.png")}"
    {
      _lock = on_machine(() => io.lock("usb/"))
      run = scenarios.start_command("-p film -f usb return")
      scenarios.wait(1s)
      on_machine(() => io.save(below_here(file), "new work"))
      expect run.wait_for_exit(1m) == 1
    }

    seed = each(0..20)
    main_host().edit_disk(disk => disk.restart(seed))
    expect homeward("return").exit_code == 1
    expect read_file(file) == "new work" and work_at_home() == ["one"]
  })
}

test "work that's put in a copy at any point of a return is never deleted" with scenarios {
  set_time_limit(120s)
  in_studio(() => {
    unplug("film")
    path = strand("one")
    plug_in("film")
    file = "{path}/{each("shot.blend", "maps/elm.png")}"
    (result, has_written) = pause_at_each_operation(
      300,
      () => run_command("-p film -f usb return"),
      () => {
        is_there = read_file("{path}/shot.blend") is not none
        if is_there { write_file(file, "scene new") }
        is_there
      },
    )

    if has_written == true {
      expect read_file(file) == "scene new" and result.exit_code == 1
    } else {
      expect result.exit_code == 0 and work_at_home() == ["one"] and work_in_fallbacks().is_empty()
    }
  })
}
