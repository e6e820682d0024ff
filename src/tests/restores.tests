// Saves from a version whose number other work has since taken, as after a restore from a backup.
import io
import server/scenarios { run_command, write_file }
import ./helpers/checks { has_version, printed, saved_in, stranded_path, warns_of, work_of }
import ./helpers/faults { while_scene_is_locked }
import ./helpers/fixtures { Route, change_record, write_save, write_stranded, write_two_versions }
import ./helpers/studio {
  homeward, in_studio, on_machine, open_as, plug_in, save_as, save_desk, start, unplug, write_work,
}

test "after a restore, stranded saves go to the side of the version that replaced theirs"
    with scenarios {
  in_studio(() => {
    write_save("film/shot/v001", 1, "ann", "v000")
    write_save("film/shot/v002", 5, each("bob", "ann"), "v001")
    first = write_stranded("usb", 3, "ann", "v002")
    second = write_stranded("usb", 4, "ann", "v002")
    result = homeward("return")
    expect result.stdout
      == "shot is home as v002-side1, from {first}\nshot is home as v002-side2, from {second}\n"
    expect result.exit_code == 0 and warns_of(result, "v002", "later")
    expect homeward("history shot").stdout.ends_with("""
      v002-side1 from v002 by ann at 2026-01-01T00:03:00.000Z
      v002-side2 from v002 by ann at 2026-01-01T00:04:00.000Z

      """)

    expect save_as("ann", "--from v002") == printed("saved shot as v003")
    expect saved_in("film/shot/v002-side1") == work_of("3")
    expect saved_in("film/shot/v003") == work_of("one")
  })
}

test "a stranded save goes on top of its version if that was saved no later" with scenarios {
  in_studio(() => {
    write_two_versions()
    path = write_stranded("usb", 3, "ann", "v002")
    change_record("film/shot/v002", "00:02:00Z", each("00:02:00Z", "00:03:00Z"))
    expect homeward("return") == printed("shot is home as v003, from {path}")
  })
}

// Checks that the main line's versions were saved in order, by the times that `history` shows.
fn expect_no_newer_work_buried() {
  times = homeward("history shot").stdout
    .lines()
    .filter(line => line.starts_with("v") and not line.cut(' ').0.contains("side"))
    .map(line => copy line.cut_last(' ').1 else panic("{line}"))

  expect times.is_sorted()
}

test "however my save gets home, it doesn't bury a later version with its version's number"
    with scenarios {
  set_time_limit(120s)
  in_studio(() => {
    write_two_versions()
    _ = open_as("ann")
    from = each("--from v2", "")
    unplug("film")
    _ = stranded_path(save_desk("ann", from))
    plug_in("film")

    // The replacement may have all that I opened, and more.
    on_machine(() => io.remove_tree("film/shot/v002"))
    write_work(each("2", "new"))
    write_file("work/maps/elm.png", "elm")
    replacer = each("bob", "ann")
    expect run_command(
      "-p film save work/shot.blend work/maps --from v1 --artist {replacer}"
    ).exit_code == 0

    result = homeward(each("return", "save work/shot.blend --artist ann --from v9"))
    expect has_version("v002-side1") and result.stderr.contains("v002")
    expect_no_newer_work_buried()
  })
}

test "a direct save doesn't bury a version that took its version's number as it waited"
    with scenarios {
  in_studio(() => {
    _ = save_as("ann")
    run = while_scene_is_locked(() => {
      waiting = start("save work/shot.blend --artist ann --from v2")
      write_save("film/shot/v002", 2, "bob", "v001")
      change_record("film/shot/v002", "2026-01-01T00:02:00Z", "{on_machine(() => Clock.now())}")
      waiting
    })

    expect run.wait_for_exit(1m) == 0 and run.stdout() == "saved shot as v002-side1\n"
  })
}

test "a working folder's save goes on top of just what was opened, whatever its clock said"
    with scenarios {
  in_studio(() => {
    write_two_versions()
    change_record("film/shot/v002", "2026-01-01", "2099-01-01")
    _ = open_as("ann")
    expect each(Route.all).travel().stderr == "" and has_version("v003")
  })
}
