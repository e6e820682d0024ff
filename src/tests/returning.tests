// Bringing stranded saves home, by `return` or ahead of a new save.
import file_details
import io
import server/scenarios { CommandResult, main_host, run_command, write_file }
import ./helpers/checks {
  expect_home, expect_next_versions, files_below, holds_work, names_in, printed, saved_as,
  work_at_home, work_in_fallbacks,
}
import ./helpers/faults { fail_each_call }
import ./helpers/fixtures { copy_to_local }
import ./helpers/studio {
  homeward, in_studio, on_machine, plug_in, save_as, strand, strand_two_saves, unplug, write_work,
}

test "stranded saves come home as the next versions, once" with scenarios {
  in_studio(() => {
    (first, second) = strand_two_saves()
    expect run_command(
      "-p /here/./film/ {each("-f usb -f local", "-f local -f usb -f usb")} return"
    ) == printed("shot is home as v002, from {first}\nshot is home as v003, from {second}")
    expect homeward("return") == CommandResult {}
    expect_next_versions()
  })
}

test "a save that's in two fallbacks comes home once, in one return or in two" with scenarios {
  in_studio(() => {
    unplug("film")
    path = strand("one")
    copy_to_local(path)
    plug_in("film")
    if each(false, true) { expect run_command("-p film -f local return").exit_code == 0 }
    expect homeward("return").exit_code == 0
    expect work_at_home() == ["one"] and work_in_fallbacks().is_empty()
  })
}

test "stranded saves come home as side versions if a colleague has saved since" with scenarios {
  in_studio(() => {
    _ = strand_two_saves()
    write_work("bob's")
    expect save_as("bob", "--from v1") == printed("saved shot as v002")
    expect homeward("return").exit_code == 0
    expect names_in("film/shot") == ["v001", "v001-side1", "v001-side2", "v002"]
    expect holds_work("film/shot/v002", "bob's")
    expect_home("v001-side1", "v001-side2")
  })
}

test "a save that turns up late doesn't bury a newer one" with scenarios {
  in_studio(() => {
    _ = strand_two_saves()
    unplug("usb")
    expect homeward("return").exit_code == 0
    plug_in("usb")
    expect homeward("return").exit_code == 0
    expect_home("v001-side1", "v002")
  })
}

test "saves wait, in order, while the project is away or full" (is_full: Bool) with scenarios {
  in_studio(() => {
    (first, second) = strand_two_saves()
    if is_full { main_host().edit_disk(disk => disk.free_bytes = 10) } else { unplug("film") }
    result = homeward("return")
    expect result.exit_code == 1 and result.stdout == ""
    expect result.stderr.contains("can't bring shot home yet")
    expect holds_work(first, "two") and holds_work(second, "three")

    if is_full { main_host().edit_disk(disk => disk.free_bytes = 1 << 20) } else { plug_in("film") }
    expect homeward("return").exit_code == 0
    expect_next_versions()
  })
}

test "a fallback that can't be read is a problem, and hides no other's saves" with scenarios {
  in_studio(() => {
    _ = strand_two_saves()
    if each(true, false) {
      on_machine(() => file_details.chmod("usb", 0))
    } else {
      unplug("usb")
      write_file("usb", "not a folder")
    }

    result = homeward("return")
    expect result.exit_code == 1 and result.stderr.contains("usb")
    expect work_at_home() == ["one", "three"] and names_in("local").is_empty()
  })
}

test "a scene that the project can't take doesn't hold up another" with scenarios {
  in_studio(() => {
    unplug("film")
    expect save_as("ann", "--name prop").exit_code == 0
    _ = strand("two")
    plug_in("film")
    write_file("film/prop", "not a folder")
    result = homeward("return")
    expect result.exit_code == 1 and result.stderr.contains("can't bring prop home yet")
    expect work_at_home() == ["two"] and work_in_fallbacks() == ["one"]
  })
}

test "with --every, saves come home by themselves, and an outage is told once" with scenarios {
  in_studio(() => {
    _ = strand_two_saves()
    unplug("film")
    watcher = scenarios.start_command("-p film -f usb -f local return --every 30s")
    scenarios.wait(5m)
    expect watcher.stderr().count("can't bring shot home yet") == 1

    plug_in("film")
    scenarios.wait(31s)
    expect_next_versions()
    expect watcher.stdout().count("is home") == 2 and watcher.exit_code() is none
    watcher.signal(:term)
    expect watcher.wait_for_exit(1s) is not none
    expect homeward("return --every 0s").exit_code == 2
  })
}

test "a save and a return are finished though nobody reads their output" with scenarios {
  in_studio(() => {
    _ = strand_two_saves()
    write_work("four")
    (command, expected) = each(
      ("save work/shot.blend work/maps --artist ann --from v1", "one two three four"),
      ("return", "one two three"),
    )
    run = scenarios.start_command("-p film -f usb -f local {command}", has_piped_output: true)
    run.close_output()
    expect run.wait_for_exit(1m) == 0
    expect work_at_home().join(" ") == expected and work_in_fallbacks().is_empty()
  })
}

test "a new save brings the artist's stranded ones home ahead of it" with scenarios {
  in_studio(() => {
    _ = strand_two_saves()
    write_work("four")
    result = save_as("ann", "--from v1")
    expect result.stdout.count("is home") == 2 and result.stdout.ends_with("saved shot as v004\n")
    expect_home("v002", "v003")
    expect holds_work("film/shot/v004", "four")
  })
}

test "a new save may take its companions from a stranded one" with scenarios {
  in_studio(() => {
    unplug("film")
    path = strand("one")
    plug_in("film")
    result = homeward("save work/shot.blend {path}/maps --artist ann")
    expect result.exit_code == 0 and work_at_home() == ["one", "one"]
  })
}

test "a save never removes a file that it was given, however that's named" with scenarios {
  in_studio(() => {
    (first, second) = strand_two_saves()
    (path, text) = each((first, "two"), (second, "three"))
    on_machine(() => file_details.make_symlink_below(io.Folder.open_to_edit("."), "link", path))
    folders = [path, "link", "work"]
    (scene, maps) = (folders[each(0..3)], folders[each(0..3)])
    companion = each("maps", "maps/oak.png")

    result = homeward("save {scene}/shot.blend {maps}/{companion} --artist ann --from v1")
    expect saved_as(result) == "v004" and files_below("film/shot/v004").size == 2
    expect work_in_fallbacks() == if scene == "work" and maps == "work" { [] } else { [text] }

    expect homeward("return").exit_code == 0 and work_in_fallbacks().is_empty()
    expect names_in("film/shot") == ["v001", "v002", "v003", "v004"]
  })
}

test "a new save leaves the stranded saves of another project, scene or artist" with scenarios {
  in_studio(() => {
    unplug("film")
    options = each(
      "-p advert save --name shot --artist ann",
      "-p film save --name prop --artist ann",
      "-p film save --name shot --artist bob",
    )
    expect run_command("-f usb {options} work/shot.blend work/maps").exit_code == 0
    plug_in("film")

    write_work("two")
    expect save_as("ann") == printed("saved shot as v001")
    expect names_in("film") == ["shot"] and work_at_home() == ["two"]
    expect work_in_fallbacks() == ["one"]
  })
}

test "a stranded save that's damaged doesn't stop a new one" with scenarios {
  in_studio(() => {
    (first, _) = strand_two_saves()
    write_file("{first}/{each("shot.blend", ".homeward.json")}", "damaged")
    expect save_as("ann", "--from v1").stdout.ends_with("saved shot as v003\n")
  })
}

test "a save that's home doesn't come again because a read of its version failed" with scenarios {
  set_time_limit(120s)
  in_studio(() => {
    unplug("film")
    path = strand("one")
    plug_in("film")
    write_file("{path}/stray", "This keeps the copy after the save has come home.")
    expect homeward("return").exit_code == 1

    _ = fail_each_call(160, () => homeward("return"))
    expect work_at_home() == ["one"]
  })
}

test "a return that's killed or loses power is finished by the next" with scenarios {
  in_studio(() => {
    (first, _) = strand_two_saves()
    if each(false, true) { copy_to_local(first) }
    _ = simulate(except: [:error], () => homeward("return"))
    expect homeward("return").exit_code == 0
    scenarios.power_loss()
    expect_next_versions()
  })
}

// If the older copy can't be read, the newer goes ahead of it. So this doesn't name their versions.
test "whatever fails in a return, each save comes home once and the newest is on top"
    with scenarios {
  in_studio(() => {
    _ = strand_two_saves()
    _ = simulate(() => homeward("return"))
    expect homeward("return").exit_code == 0
    scenarios.power_loss()
    expect work_at_home() == ["one", "two", "three"] and work_in_fallbacks().is_empty()
  })
}
