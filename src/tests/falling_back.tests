// Saving when a folder fails, and clearing out what killed runs have left.
import file_details
import io
import server/scenarios { CommandResult, main_host, run_command, write_file }
import ./helpers/checks {
  holds_work, names_in, printed, saved_in, stranded_path, work_at_home, work_in_fallbacks, work_of,
}
import ./helpers/faults { fail_each_change, lose_what_is_not_synced }
import ./helpers/fixtures { record_in }
import ./helpers/studio {
  homeward, in_studio, on_machine, plug_in, save_as, strand, unplug, write_work,
}

type Outage = missing | empty_mount_point | read_only | failing_sync

test "a save falls back, whole, however the project fails" (outage: Outage) with scenarios {
  in_studio(() => {
    match outage {
      :missing => unplug("film")
      :empty_mount_point => {
        unplug("film")
        on_machine(() => io.make_folders("film"))
      }
      :read_only => on_machine(() => file_details.chmod("film", 0o555))
      :failing_sync => main_host().edit_disk(disk => disk.failing_syncs = 1)
    }

    result = save_as("ann", "--from v7")
    path = stranded_path(result)
    expect result.stderr.contains("homeward: can't save in the project: ")
    expect path.starts_with("usb/") and holds_work(path, "one")
    expect record_in(path).contains(`"came_from": "v007"`)
    expect names_in("local").is_empty()
    expect not on_machine(
      () => io.exists(if outage is :missing { "film" } else { "film/shot/v007-side1" })
    )
  })
}

test "the fallbacks are tried in order, and a missing one isn't created" with scenarios {
  in_studio(() => {
    unplug("film")
    unplug("usb")
    expect stranded_path(save_as("ann")).starts_with("local/")
    expect not on_machine(() => io.exists("usb"))
  })
}

// Each of the three is missing, read-only or working. Their names aren't in the order given.
test "a save is in the first fallback that works, and in no other" with scenarios {
  in_studio(() => {
    fallback_folders = ["b", "c", "a"]
    modes: List<Int?> = fallback_folders.map(_ => each(none, 0o555, 0o755))
    on_machine(
      () => for at, fallback in fallback_folders {
        mode = modes[at] else continue
        io.make_folders("./{fallback}")
        file_details.chmod("./{fallback}", mode)
      }
    )

    result = run_command("-p away -f b -f c -f a save work/shot.blend work/maps")
    first = modes.find(0o755)
    expect result.exit_code == if first is none { 1 } else { 0 }
    for at, fallback in fallback_folders {
      if at == first {
        expect stranded_path(result).starts_with("{fallback}/")
        expect holds_work(stranded_path(result), "one")
      } else if modes[at] is not none {
        expect names_in("./{fallback}").is_empty()
      }
    }
  })
}

test "a save that no folder can hold says so, and why" with scenarios {
  in_studio(() => {
    main_host().edit_disk(disk => disk.free_bytes = 10)
    result = save_as("ann")
    expect result.exit_code == 1 and result.stdout == ""
    expect result.stderr.count("homeward: can't save in") == 3
    expect result.stderr.ends_with("homeward: NOT SAVED: no folder could hold the save\n")
    expect names_in(each("film/shot", "usb", "local")).is_empty()
  })
}

// The power fails as soon as the save is reported.
test "whichever write, sync or rename fails in the project, the save is in a fallback"
    with scenarios {
  in_studio(() => {
    _ = save_as("ann")
    write_work("two")
    (result, has_failed) = fail_each_change(39, () => save_as("ann"))
    scenarios.power_loss()

    expect holds_work(if has_failed { stranded_path(result) } else { "film/shot/v002" }, "two")
    expect names_in("film/shot") == if has_failed { ["v001"] } else { ["v001", "v002"] }
  })
}

test "a folder takes no save until it's set up as a project" with scenarios {
  in_studio(() => {
    write_file("advert/notes.txt", "not a project")
    save = "-p advert -f stick save work/shot.blend work/maps --artist ann"
    result = run_command(save)
    expect result.exit_code == 1 and result.stdout == "" and result.stderr.contains("NOT SAVED")

    expect run_command("-p advert init") == CommandResult {}
    expect run_command("{save} --name hero") == printed("saved hero as v001")
    expect saved_in("advert/hero/v001") == work_of("one")

    refusal = run_command("{save} --from latest")
    expect refusal.exit_code == 2 and refusal.stdout == "" and refusal.stderr.contains("version")
  })
}

test "a project is still a project after a power cut" with scenarios {
  in_studio(() => {
    expect run_command("-p advert init") == CommandResult {}
    lose_what_is_not_synced()
    expect run_command("-p advert save work/shot.blend") == printed("saved shot as v001")
  })
}

test "a save survives a power cut in a fallback that was only just made" with scenarios {
  in_studio(() => {
    on_machine(() => io.make_folders("new", durable: false))
    path = stranded_path(run_command("-p away -f new save work/shot.blend work/maps"))
    lose_what_is_not_synced()
    expect holds_work(path, "one")
  })
}

test "a fallback that another program keeps locked still takes a save" with scenarios {
  in_studio(() => {
    unplug("film")
    _lock = on_machine(() => io.lock("usb/"))
    expect strand("one").starts_with("usb/")
  })
}

test "a save falls back if a colleague's run never gives up the scene's lock" with scenarios {
  in_studio(() => {
    _ = save_as("bob")
    _lock = on_machine(() => io.lock("film/shot/.homeward-lock"))
    expect holds_work(stranded_path(save_as("ann", "--from v1")), "one")
  })
}

test "whatever fails in a save, it's whole or absent, and kept if it was reported" with scenarios {
  in_studio(() => {
    _ = save_as("ann")
    write_work("two")
    is_away = each(false, true)
    if is_away { unplug("film") }

    result = simulate(() => save_as("ann", "--from v1"))
    scenarios.power_loss()
    if is_away { plug_in("film") }
    is_kept = (work_at_home() + work_in_fallbacks()).has("two")
    if result.exit_code == 0 { expect is_kept }

    expect homeward("return").exit_code == 0
    expect work_at_home() == if is_kept { ["one", "two"] } else { ["one"] }
    expect work_in_fallbacks().is_empty()
  })
}

// The second failure can stop a disqualified attempt from being taken back.
test "a save comes home once if two changes in a row fail" with scenarios {
  in_studio(() => {
    _ = save_as("ann")
    write_work("two")
    (result, _) = fail_each_change(24, () => save_as("ann", "--from v1"), gaps: [each(0..3)])
    expect result.exit_code == 0

    expect homeward("return").exit_code == 0
    scenarios.power_loss()
    expect work_at_home() == ["one", "two"] and work_in_fallbacks().is_empty()
  })
}

test "what a killed run left is cleared out, and nothing else is" with scenarios {
  in_studio(() => {
    for folder in ["film/shot", "usb"] {
      write_file("{folder}/.homeward-tmp-1/shot.blend", "half")
      write_file("{folder}/.notes", "mine")
    }

    expect save_as("ann") == printed("saved shot as v001")
    expect homeward("return") == CommandResult {}
    expect on_machine(() => io.list_names("film/shot")) == [".homeward-lock", ".notes", "v001"]
    expect on_machine(() => io.list_names("usb")) == [".notes"]
  })
}

test "a save clears out the fallback that it uses" with scenarios {
  in_studio(() => {
    unplug("film")
    write_file("usb/.homeward-tmp-1/shot.blend", "half")
    path = strand("one")
    expect on_machine(() => io.list_names("usb")) == [path.trim_prefix("usb/")]
  })
}

test "a sync that fails while a leftover is cleared disqualifies that folder" with scenarios {
  in_studio(() => {
    unplug("film")
    write_file("usb/.homeward-tmp-1/shot.blend", "half")
    main_host().edit_disk(disk => disk.failing_syncs = 1)
    expect stranded_path(save_as("ann")).starts_with("local/")
    expect names_in("usb").is_empty()
  })
}

test "a leftover that can't be removed doesn't stop a save" with scenarios {
  in_studio(() => {
    write_file("film/shot/.homeward-tmp-1/maps/oak.png", "half")
    on_machine(() => file_details.chmod("film/shot/.homeward-tmp-1/maps", 0o555))
    expect save_as("ann") == printed("saved shot as v001")
  })
}
