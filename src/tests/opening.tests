// The `open` command.
import file_details
import io
import tasks
import server/scenarios { CommandResult, main_host, read_file, write_file }
import ./helpers/checks {
  contents_of, expect_next_versions, expect_not_opened, names_here, opened_in, printed, warns_of,
  work_of,
}
import ./helpers/faults { fail_each_call, lose_what_is_not_synced, pause_at_each_operation }
import ./helpers/fixtures {
  Damage, change_record, record_in, save_id, write_save, write_stranded, write_two_versions,
}
import ./helpers/studio {
  below_here, homeward, in_studio, on_machine, open_as, plug_in, save_as, strand, strand_two_saves,
  unplug,
}

test "open copies just the recorded files of the latest main version" with scenarios {
  in_studio(() => {
    write_two_versions()
    write_save("film/shot/v007-side1", 3, "bob", "v007")
    write_file("film/shot/v002/shot.blend1", "a backup")
    write_file(
      each(".homeward-tmp-1/mine", "film/shot/.homeward-tmp-1/half"),
      "not open's to clear",
    )
    earlier = contents_of(".")

    folder = each("desk", "desk/", "/here/work/../desk")
    expect homeward("open shot {folder}") == printed("opened shot v002 in {folder}")
    expect opened_in("desk") == work_of("2")
    on_machine(() => io.remove_tree("desk"))
    expect contents_of(".") == earlier
  })
}

test "open takes the version that's asked for, however its folder is named" with scenarios {
  in_studio(() => {
    write_two_versions()
    write_save("film/shot/v001-side1", 3, "ann", "v001")
    write_save("film/shot/V2", 4, "ann", "v001")
    write_save("film/shot/V3", 5, "ann", "v002")
    (wanted, name, text) = each(
      ("v1", "v001", "1"),
      ("v1-side1", "v001-side1", "3"),
      ("V2", "v002", "2"),
      ("v003", "V3", "5"),
    )
    expect homeward("open shot desk --version {wanted}") == printed("opened shot {name} in desk")
    expect opened_in("desk") == work_of(text)
  })
}

test "a version that doesn't match its record is opened as it is, if it all can be" with scenarios {
  in_studio(() => {
    write_two_versions()
    write_file("film/shot/v002/shot.blend1", "a backup")
    damage = each(Damage.all)
    damage.do_to("film/shot/v002", "maps/oak.png")
    if damage is :unreadable | :link { return expect_not_opened("shot desk", "oak.png") }

    result = homeward("open shot desk")
    expect result.exit_code == 0 and result.stdout == "opened shot v002 in desk\n"
    expect warns_of(result, "v002", "edited")
    var expected = contents_of("film/shot/v002")
    _ = expected.swap_remove(".homeward.json")
    expect opened_in("desk") == expected
  })
}

test "a version that was made by hand is opened as it is" with scenarios {
  in_studio(() => {
    write_two_versions()
    write_save("film/shot/v003", 3, "ann", "v002")
    match each(0..4) {
      0 => scenarios.remove_file("film/shot/v003/.homeward.json")
      1 => change_record("film/shot/v003", "origin", "damaged")
      2 => change_record("film/shot/v003", `"shot"`, `"prop"`)
      else => change_record("film/shot/v003", save_id(3), save_id(1))
    }

    write_file("film/shot/v003/.homeward-opened.json", "from somebody's working folder")
    write_file("film/shot/v003/.notes", "extra")
    expect homeward("open shot desk") == CommandResult {
      stdout: "opened shot v003 in desk\n",
      stderr: "homeward: \"v003\" was made by hand, so it's opened as is\n",
    }

    var expected = work_of("3")
    expected[".notes"] = "extra"
    expect opened_in("desk") == expected
  })
}

test "open says why if there's nothing to open" with scenarios {
  in_studio(() => {
    expect_not_opened("shot desk", "no main version")
    write_save("film/shot/v001-side1", 1, "bob", "v001")
    expect_not_opened("shot desk", "no main version")
    expect_not_opened("shot desk --version v1", "v001")
    on_machine(() => io.make_folders("film/shot/v002/maps"))
    expect_not_opened("shot desk", "has no files")
    unplug("film")
    expect_not_opened("shot desk", "film")
  })
}

test "open only makes a folder whose name is free, and that's no part of a save" with scenarios {
  in_studio(() => {
    write_two_versions()
    stranded = write_stranded("usb", 3, "bob", "v002")
    on_machine(() => {
      io.make_folders("empty")
      file_details.make_symlink("nowhere", "dangling")
      file_details.make_symlink("film/shot/v001", "link")
    })

    for folder in ["work", "work/shot.blend", "empty", "dangling", "dangling/", ".", "work/.."] {
      expect_not_opened("shot {folder}", "exists")
    }

    expect_not_opened("shot nowhere/desk", "nowhere")
    for folder in ["film/shot/v003", "film/shot/v001/maps/desk", "link/desk"] {
      expect_not_opened("shot {folder}", "part of")
    }

    expect_not_opened("shot {stranded}/desk", "part of")
    expect homeward("open shot {each("film", "film/shot", "usb")}/desk").exit_code == 0
  })
}

test "open takes the artist's newest save if it's stranded, even with the project away"
    with scenarios {
  in_studio(() => {
    write_save("film/shot/v001", 1, "ann", "v000")
    write_save("film/shot/v002", 9, "bob", "v001")
    _ = write_stranded("usb", 2, "ann", "v001")
    newest = write_stranded("local", 3, "ann", "v001")
    _ = write_stranded("usb", 4, "bob", "v001")
    change_record(write_stranded("usb", 5, "ann", "v000"), `"shot"`, `"prop"`)
    change_record(write_stranded("usb", 6, "ann", "v000"), "/here/film", "/here/advert")
    write_file("{newest}/.DS_Store", "x")

    is_away = each(false, true)
    if is_away { unplug("film") }
    result = open_as("ann")
    expect result.exit_code == 0 and result.stdout == "opened shot in desk, from {newest}\n"
    expect result.stderr.lines().size == if is_away { 1 } else { 0 }
    expect opened_in("desk") == work_of("3")
  })
}

type PassedOver = older | home | asked_for_version | a_colleagues

test "open takes a version in place of any other stranded save" with scenarios {
  in_studio(() => {
    write_save("film/shot/v001", 2, "ann", "v000")
    write_save("film/shot/v002", 3, "bob", "v001")
    why = each(PassedOver.all)
    _ = match why {
      :older => write_stranded("usb", 1, "ann", "v000")
      :home => write_stranded("usb", 2, "ann", "v000")
      :asked_for_version => write_stranded("usb", 4, "ann", "v002")
      :a_colleagues => write_stranded("usb", 4, "bob", "v002")
    }

    expect open_as("ann", if why is :asked_for_version { "--version v2" } else { "" })
      == printed("opened shot v002 in desk")
    expect opened_in("desk") == work_of("3")
  })
}

test "open names the artist's side version, if that's their newest save" with scenarios {
  in_studio(() => {
    write_two_versions()
    _ = write_stranded("usb", 3, "ann", "v001")
    write_save("film/shot/v001-side1", 4, "ann", "v001")
    result = open_as("ann")
    expect result.stdout == "opened shot v002 in desk\n" and result.stderr.contains("v001-side1")
    expect homeward("open shot bobs --artist bob") == printed("opened shot v002 in bobs")

    write_save("film/shot/v003", 5, "ann", "v002")
    expect homeward("open shot later --artist ann") == printed("opened shot v003 in later")
  })
}

test "a version from a clock that was ahead doesn't hide later work that's stranded"
    with scenarios {
  in_studio(() => {
    scenarios.move_clock(24h * 365)
    _ = save_as("ann")
    scenarios.move_clock(-24h * 365)
    if each(false, true) {
      record = record_in("film/shot/v001")
      write_file("film/shot/v002/.homeward.json", record)
    }

    unplug("film")
    path = strand("two", "--from v1")
    plug_in("film")
    expect open_as("ann") == printed("opened shot in desk, from {path}")
  })
}

test "a stranded save that was edited is opened as it is" with scenarios {
  in_studio(() => {
    path = write_stranded("usb", 1, "ann", "v000")
    write_file("{path}/shot.blend", "scene new")
    write_file("{path}/maps/oak.png", "map new")
    result = open_as("ann")
    expect result.stdout == "opened shot in desk, from {path}\n"
      and warns_of(result, path, "edited")
    expect opened_in("desk") == work_of("new")
  })
}

test "open tells of a fallback that it can't look in, and goes on" with scenarios {
  in_studio(() => {
    write_two_versions()
    if each(true, false) { unplug("usb") } else { on_machine(() => file_details.chmod("usb", 0)) }
    expect open_as("ann")
      == CommandResult { stdout: "opened shot v002 in desk\n", stderr: homeward("status").stderr }
  })
}

fn has_desk() -> Bool { names_here().has("desk") }

test "whatever fails as a save is opened, the folder is whole or absent, and kept if it was reported"
    with scenarios {
  in_studio(() => {
    _ = save_as("ann")
    if each(false, true) { scenarios.remove_file("film/shot/v001/.homeward.json") }
    result = simulate(() => open_as("ann"))
    lose_what_is_not_synced()
    if result.exit_code == 0 or has_desk() { expect opened_in("desk") == work_of("one") }
  })
}

test "a call that fails leaves no folder, and doesn't pass for an edit" with scenarios {
  set_time_limit(120s)
  in_studio(() => {
    _ = save_as("ann")
    write_file("film/shot/v001/shot.blend1", "a backup")
    names = names_here()
    result = fail_each_call(150, () => open_as("ann"))
    expect not result.stderr.contains("edited") and not result.stderr.contains("by hand")
    if result.exit_code == 0 {
      expect opened_in("desk") == work_of("one")
    } else {
      expect result.exit_code == 1 and result.stdout == "" and names_here() == names
    }
  })
}

// There are three files, two folders and the working folder's own name.
test "each of the six syncs keeps a folder from being opened if it fails" with scenarios {
  in_studio(() => {
    _ = save_as("ann")
    good_syncs = each(0..=6)
    main_host().edit_disk(disk => disk.syncs_before_failure = good_syncs)
    expect open_as("ann").exit_code == if good_syncs == 6 { 0 } else { 1 }
    expect has_desk() == (good_syncs == 6)
  })
}

fn open_while(meanwhile: concurrent fn() -> Bool) -> (CommandResult, Bool?) {
  pause_at_each_operation(170, () => open_as("ann"), meanwhile)
}

test "a folder that's made while a save is opened isn't touched" with scenarios {
  set_time_limit(120s)
  in_studio(() => {
    _ = save_as("ann")
    (result, was_first) = open_while(() => {
      is_free = read_file("desk/shot.blend") is none
      if is_free { write_file("desk/shot.blend", "mine") }
      is_free
    })

    expect result.exit_code == if was_first == true { 1 } else { 0 }
    if was_first == true {
      expect contents_of("desk") == Map.of_pairs([("shot.blend", "mine")])
    }
  })
}

test "an edit that's made while a version is opened never gets in unannounced" with scenarios {
  set_time_limit(120s)
  in_studio(() => {
    _ = save_as("ann")
    (result, _) = open_while(() => {
      write_file("film/shot/v001/maps/oak.png", "bob's work")
      true
    })

    if result.exit_code != 0 {
      expect not has_desk()
    } else if warns_of(result, "v001", "edited") {
      expect read_file("desk/maps/oak.png") == "bob's work"
    } else {
      expect opened_in("desk") == work_of("one")
    }
  })
}

// Its copy goes as in a return: first the name, and then the files.
test "half of a save isn't opened because its copy is being removed" with scenarios {
  set_time_limit(120s)
  in_studio(() => {
    path = write_stranded("usb", 1, "ann", "v000")
    (result, _) = open_while(() => {
      on_machine(() => io.rename(below_here(path), "usb/.homeward-tmp-1"))
      scenarios.remove_file("usb/.homeward-tmp-1/maps/oak.png")
      true
    })

    if result.exit_code == 0 {
      expect opened_in("desk") == work_of("1")
    } else {
      expect not has_desk()
    }
  })
}

test "two opens and a return at once make one folder, of the newest save" with scenarios {
  in_studio(() => {
    _ = strand_two_saves()
    results = simulate(only: [], () => tasks.map_index(3, i => {
      if i == 0 { homeward("return") } else { open_as("ann") }
    }))

    expect_next_versions()
    expect results[1..].count(result => result.exit_code == 0) == if has_desk() { 1 } else { 0 }
    if has_desk() { expect opened_in("desk") == work_of("three") }
  })
}

test "a return doesn't clear out a folder that's being opened in a fallback" with scenarios {
  in_studio(() => {
    _ = save_as("ann")
    results = simulate(only: [], () => tasks.map_index(2, i => {
      homeward(if i == 0 { "return" } else { "open shot usb/desk" })
    }))

    expect results.all(result => result.exit_code == 0) and opened_in("usb/desk") == work_of("one")
  })
}

test "work that's put in a folder whose name then fails its sync isn't removed with it"
    with scenarios {
  set_time_limit(120s)
  in_studio(() => {
    _ = save_as("ann")
    changes = main_host().edit_disk(disk => disk.changes_tried)
    expect homeward("open shot trial").exit_code == 0
    last_change = main_host().edit_disk(disk => disk.changes_tried) - changes - 1
    main_host().edit_disk(disk => disk.failing_changes = [last_change])

    file = each("desk/shot.blend", "desk/maps/elm.png")
    (result, has_written) = open_while(() => {
      is_there = read_file("desk/shot.blend") is not none
      if is_there { write_file(file, "new work") }
      is_there
    })

    expect result.exit_code == 1 and has_desk() == (has_written == true)
    if has_desk() { expect read_file(file) == "new work" }
  })
}
