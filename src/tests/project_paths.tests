// Which project a stranded save belongs to.
import file_details
import server/scenarios { CommandResult, run_command, write_file }
import ./helpers/checks {
  expect_next_versions, holds_work, names_in, opened_in, printed, saved_in, stranded_path,
  work_at_home, work_in_fallbacks, work_of,
}
import ./helpers/fixtures { change_record, write_save, write_stranded }
import ./helpers/studio {
  each_spelling_of_work, homeward, in_studio, on_machine, open_as, plug_in, save_desk, strand,
  strand_two_saves, unplug,
}

test "another project's saves are left, unless it's this one's former path" with scenarios {
  in_studio(() => {
    _ = strand_two_saves()
    unplug("film")
    result = run_command("-p film-away -f usb -f local return")
    expect result.exit_code == 0 and result.stdout == ""
    expect result.stderr.count("which is for the project") == 2
    expect run_command("-p film-away -f usb -f local return --formerly film").exit_code == 0
    plug_in("film")
    expect_next_versions()
  })
}

test "a moved project's saves are listed, come home to the side and can be worked on"
    with scenarios {
  in_studio(() => {
    first = write_stranded("local", 2, "ann", "v001")
    other = write_stranded("usb", 3, "bob", "v007")
    second = write_stranded("usb", 4, "ann", "v001")
    for path in [first, second] { change_record(path, "/here/film", "/studio/film") }
    change_record(other, "/here/film", "/studio/advert")

    listing = run_command("-p /studio/film -f usb -f stick -f local status")
    expect listing.exit_code == 0 and listing.stderr.contains("stick")
    expect listing.stdout.lines() == [
      "shot from v001 by ann at 2026-01-01T00:02:00.000Z: {first}",
      "shot from v007 by bob at 2026-01-01T00:03:00.000Z, for the project /studio/advert: {other}",
      "shot from v001 by ann at 2026-01-01T00:04:00.000Z: {second}",
    ]

    write_save("film/shot/v001", 1, "ann", "v000")
    write_save("film/shot/v002", 5, "bob", "v001")
    result = homeward("return --formerly /studio/film")
    expect result.exit_code == 0 and result.stderr.contains("/studio/advert")
    expect result.stdout
      == "shot is home as v001-side1, from {first}\nshot is home as v001-side2, from {second}\n"
    expect saved_in("film/shot/v001-side1") == work_of("2")
    expect saved_in("film/shot/v001-side2") == work_of("4")
    expect work_in_fallbacks() == ["3"]

    expect open_as("ann", "--version v1-side1") == printed("opened shot v001-side1 in desk")
    write_file("desk/shot.blend", "scene later")
    expect save_desk("ann") == printed("saved shot as v001-side3")
    expect saved_in("film/shot/v001-side3") == opened_in("desk")
  })
}

test "a return through a link takes the saves for the link and for its target" with scenarios {
  in_studio(() => {
    on_machine(() => file_details.make_symlink("film", "current"))
    unplug("film")
    _ = stranded_path(
      run_command("-p {each("film", "current")} -f usb save work/shot.blend work/maps")
    )
    plug_in("film")
    expect run_command("-p current -f usb return").exit_code == 0
    expect work_at_home() == ["one"] and work_in_fallbacks().is_empty()
  })
}

test "a .. after a link doesn't make one project pass for another" with scenarios {
  in_studio(() => {
    expect run_command("-p work/film init") == CommandResult {}
    on_machine(() => file_details.make_symlink("work/maps", "link"))
    unplug("film")
    _ = strand("one")
    expect run_command("-p link/../film -f usb return").stdout == ""
    expect names_in("work/film").is_empty() and work_in_fallbacks() == ["one"]
  })
}

// There's a project at `film` too. The links lead nowhere while the save is made.
test "a save comes home to its own project and no other, however that's named" with scenarios {
  in_studio(() => {
    expect run_command("-p work/film init") == CommandResult {}
    project = "{each_spelling_of_work()}/film"
    unplug("work")
    _ = stranded_path(run_command("-p {project} -f usb save work-away/shot.blend work-away/maps"))
    plug_in("work")

    expect homeward("return").stdout == "" and names_in("film").is_empty()
    expect run_command("-p {project} -f usb return").exit_code == 0
    expect holds_work("work/film/shot/v001", "one") and work_in_fallbacks().is_empty()
  })
}
