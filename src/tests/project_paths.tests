// Which project a stranded save belongs to.
import file_details
import server/scenarios { CommandResult, run_command }
import ./helpers/checks {
  expect_next_versions, holds_work, names_in, stranded_path, work_at_home, work_in_fallbacks,
}
import ./helpers/studio {
  each_spelling_of_work, homeward, in_studio, on_machine, plug_in, strand, strand_two_saves, unplug,
}

test "another project's saves are left, unless it's this one's former path" with scenarios {
  in_studio(() => {
    _ = strand_two_saves()
    unplug("film")
    result = run_command("-p film-away -f usb -f local return")
    expect result.exit_code == 0 and result.stdout == ""
    expect result.stderr.count("which is for the project") == 2
    expect run_command("-p film-away -f usb -f local return --formerly film").exit_code == 0
    plug_in("film")
    expect_next_versions()
  })
}

test "a return through a link takes the saves for the link and for its target" with scenarios {
  in_studio(() => {
    on_machine(() => file_details.make_symlink("film", "current"))
    unplug("film")
    _ = stranded_path(
      run_command("-p {each("film", "current")} -f usb save work/shot.blend work/maps")
    )
    plug_in("film")
    expect run_command("-p current -f usb return").exit_code == 0
    expect work_at_home() == ["one"] and work_in_fallbacks().is_empty()
  })
}

test "a .. after a link doesn't make one project pass for another" with scenarios {
  in_studio(() => {
    expect run_command("-p work/film init") == CommandResult {}
    on_machine(() => file_details.make_symlink("work/maps", "link"))
    unplug("film")
    _ = strand("one")
    expect run_command("-p link/../film -f usb return").stdout == ""
    expect names_in("work/film").is_empty() and work_in_fallbacks() == ["one"]
  })
}

// There's a project at `film` too. The links lead nowhere while the save is made.
test "a save comes home to its own project and no other, however that's named" with scenarios {
  in_studio(() => {
    expect run_command("-p work/film init") == CommandResult {}
    project = "{each_spelling_of_work()}/film"
    unplug("work")
    _ = stranded_path(run_command("-p {project} -f usb save work-away/shot.blend work-away/maps"))
    plug_in("work")

    expect homeward("return").stdout == "" and names_in("film").is_empty()
    expect run_command("-p {project} -f usb return").exit_code == 0
    expect holds_work("work/film/shot/v001", "one") and work_in_fallbacks().is_empty()
  })
}
