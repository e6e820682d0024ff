// Saves from a working folder.
import file_details
import io
import server/scenarios { CommandResult, run_command, write_file }
import ./helpers/checks {
  came_from, contents_of, expect_not_opened, files_below, has_version, names_in, opened_in, printed,
  saved_as, saved_in, stranded_path, warns_of, work_at_home, work_of,
}
import ./helpers/faults { fail_each_call }
import ./helpers/fixtures {
  Damage, Route, record_in, write_save, write_stranded, write_two_versions,
}
import ./helpers/studio {
  homeward, in_studio, on_machine, open_as, plug_in, save_as, save_desk, unplug,
}

test "every save from a working folder comes from what was opened, and has the whole folder"
    with scenarios {
  in_studio(() => {
    write_two_versions()
    expect open_as("ann") == printed("opened shot v002 in desk")
    on_machine(() => file_details.make_symlink("desk", "link"))
    for version in ["v003", "v004"] {
      write_file("desk/shot.blend", "work for {version}")
      write_file("desk/.new/{version}", "another companion")
      earlier = contents_of("desk")
      folder = if version == "v003" { "desk" } else { each("link", "/here/desk/maps/..") }
      expect homeward("save {folder}/shot.blend --artist ann") == printed("saved shot as {version}")
      expect saved_in("film/shot/{version}") == opened_in("desk") and contents_of("desk") == earlier
      expect came_from("film/shot/{version}") == "v002"
    }
  })
}

test "a save from a working folder goes to the side of a colleague's" with scenarios {
  in_studio(() => {
    write_two_versions()
    _ = open_as("ann")
    _ = save_as("bob", "--from v2")
    expect save_desk("ann") == printed("saved shot as v002-side1")

    // A --from only counts for the save that it's given to.
    expect save_desk("ann", "--from v3") == printed("saved shot as v004")
    expect saved_in("film/shot/v004") == work_of("2")
    expect save_desk("ann") == printed("saved shot as v002-side2")
  })
}

test "companions that are named are the only ones, and the hidden file is never among them"
    with scenarios {
  in_studio(() => {
    write_two_versions()
    _ = open_as("ann")
    write_file("desk/notes.txt", "not named")
    expect homeward("open shot desk/maps/old --version v1").exit_code == 0
    expect save_desk("ann", "desk/maps {each("", "desk/.homeward-opened.json")}")
      == printed("saved shot as v003")
    expect saved_in("film/shot/v003").keys().sorted()
      == ["maps/oak.png", "maps/old/maps/oak.png", "maps/old/shot.blend", "shot.blend"]

    expect homeward("save work/shot.blend desk --name prop") == printed("saved prop as v001")
    expect not saved_in("film/prop/v001").any((name, _) => name.contains(".homeward"))
    expect homeward("save desk/.homeward-opened.json --name shot").exit_code == 1
  })
}

type Stranger =
  | project
  | name
  | damaged_hidden_file
  | unreadable_hidden_file
  | dangling_hidden_file
  | file_below

test "a folder that isn't known to be this scene's is saved as any other" with scenarios {
  in_studio(() => {
    write_two_versions()
    _ = open_as("ann")
    var project = "film", name = "shot", file = "desk/shot.blend"
    hidden_file: Path = "desk/.homeward-opened.json"
    stranger = each(Stranger.all)
    match stranger {
      :project => project = "advert"
      :name => name = "prop"
      :damaged_hidden_file => write_file("desk/.homeward-opened.json", each("", "\{}", "[1"))
      :unreadable_hidden_file => on_machine(() => file_details.chmod(hidden_file, 0))
      :dangling_hidden_file => on_machine(() => {
        io.remove(hidden_file)
        file_details.make_symlink("nowhere", hidden_file)
      })
      :file_below => file = "desk/maps/oak.png"
    }

    expect run_command("-p {project} init") == CommandResult {}
    result = run_command("-p {project} save {file} --name {name} --artist ann")
    version = "{project}/{name}/{saved_as(result)}"
    expect came_from(version) == "v000" and saved_in(version).size == 1
    expect result.stderr.contains(".homeward-opened.json") == (stranger is not :file_below)
  })
}

test "a working folder knows its project by a link, and by where that led" with scenarios {
  in_studio(() => {
    write_two_versions()
    on_machine(() => file_details.make_symlink("film", "current"))
    (opened_as, saved_by) = each(("current", "film"), ("film", "current"), ("film", "/here/film/"))
    expect run_command("-p {opened_as} open shot desk").exit_code == 0
    expect run_command("-p {saved_by} save desk/shot.blend") == printed("saved shot as v003")
  })
}

test "work goes on from a stranded save in an outage, and comes home after it" with scenarios {
  in_studio(() => {
    write_two_versions()
    _ = write_stranded("usb", 3, "ann", "v002")
    unplug("film")
    expect open_as("ann").exit_code == 0
    write_file("desk/shot.blend", "scene later")
    write_file("desk/maps/oak.png", "map later")
    expect came_from(stranded_path(save_desk("ann"))) == "v002"

    plug_in("film")
    expect homeward("return").exit_code == 0 and work_at_home() == ["1", "2", "3", "later"]
    expect save_desk("ann") == printed("saved shot as v005")
  })
}

test "a fallback inside a working folder doesn't put earlier saves in a new one" with scenarios {
  in_studio(() => {
    write_two_versions()
    _ = open_as("ann")
    on_machine(() => io.make_folders("desk/fallback"))
    unplug("film")
    for _ in 0..2 {
      path = stranded_path(run_command("-p film -f desk/fallback save desk/shot.blend"))
      expect saved_in(path) == work_of("2")
    }
  })
}

test "one working folder's save goes on top, and another's to the side of an edit" with scenarios {
  in_studio(() => {
    write_two_versions()
    write_file("film/shot/v002/shot.blend1", "a backup")
    expect open_as("ann") == printed("opened shot v002 in desk")
    write_file("desk/shot.blend", "three")
    expect save_desk("ann") == printed("saved shot as v003")
    expect files_below("film/shot/v003") == ["maps/oak.png", "shot.blend"]

    expect homeward("open shot second --artist cy") == printed("opened shot v003 in second")
    write_file("film/shot/v003/maps/oak.png", "repainted")
    write_file("second/shot.blend", "four")
    result = homeward("save second/shot.blend --artist cy")
    expect result.stdout == "saved shot as v003-side1\n" and warns_of(result, "v003", "edited")
    expect_not_opened("shot desk --version v001 --artist ann", "desk")
  })
}

test "however the opened version has changed, no save from the folder goes on top of it"
    with scenarios {
  set_time_limit(120s)
  in_studio(() => {
    write_two_versions()
    _ = open_as("ann")
    damage = each(Damage.changed, :emptied, :missing, :unreadable, :folder, :link)
    damage.do_to("film/shot/v002", each("shot.blend", "maps/oak.png"))
    result = each(Route.all).travel()
    expect result.exit_code == 0 and warns_of(result, "v002", "edited")
    expect saved_in("film/shot/v002-side1") == work_of("2") and not has_version("v003")
  })
}

type Opened = as_recorded | edited | by_hand

test "a version is compared with what was opened, whatever its record says" with scenarios {
  set_time_limit(120s)
  in_studio(() => {
    write_two_versions()
    match each(Opened.all) {
      :as_recorded => {}
      :edited => write_file("film/shot/v002/shot.blend", "bob's work")
      :by_hand => scenarios.remove_file("film/shot/v002/.homeward.json")
    }

    expect open_as("ann").exit_code == 0
    write_file("desk/shot.blend", "ann's work")
    write_file("film/shot/v002/shot.blend1", "An extra file doesn't count.")
    is_replaced = each(false, true)
    if is_replaced { write_save("film/shot/v002", 3, "bob", "v001") }

    result = each(Route.all).travel()
    expect warns_of(result, "v002", "edited") == is_replaced
      and has_version("v003") == not is_replaced
  })
}

test "a save that's given --from isn't compared, and nor is a folder that's opened from it"
    with scenarios {
  in_studio(() => {
    write_two_versions()
    _ = open_as("ann")
    write_file("film/shot/v002/shot.blend", "bob's work")
    expect each(Route.all).travel("--from v2").stderr == ""
    expect not record_in("film/shot/v003").contains("opened_files")
  })
}

test "a later save from a working folder only checks the latest version" with scenarios {
  in_studio(() => {
    write_two_versions()
    _ = open_as("ann")
    expect save_desk("ann") == printed("saved shot as v003")
    write_file("film/shot/v002/shot.blend", "bob's work")
    expect save_desk("ann") == printed("saved shot as v004")

    write_file("film/shot/v004/shot.blend", "bob's work")
    result = save_desk("ann")
    expect saved_as(result) == "v002-side1" and warns_of(result, "v004", "edited")
  })
}

test "a passing failure neither hides an edit to the opened version nor passes for one"
    with scenarios {
  set_time_limit(120s)
  in_studio(() => {
    write_two_versions()
    _ = open_as("ann")
    is_edited = each(false, true)
    if is_edited { write_file("film/shot/v002/maps/oak.png", "bob's work") }
    result = fail_each_call(190, () => save_desk("ann"))
    expect homeward("return").exit_code == 0
    added = names_in("film/shot").filter(name => name != "v001" and name != "v002")
    if result.exit_code != 0 {
      expect not result.stderr.contains("film/") and added.is_empty()
    } else if result.stderr.contains("isn't saved as a working folder") {
      expect added == ["v000-side1"]
    } else {
      expect added == [if is_edited { "v002-side1" } else { "v003" }]
    }
  })
}
