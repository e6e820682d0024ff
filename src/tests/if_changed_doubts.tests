// When `--if-changed` can't tell, and what it makes sure of before it says "already saved".
import file_details
import io
import server/scenarios { CommandResult, write_file }
import ./helpers/checks {
  contents_of, expect_already, holds_work, saved_as, saved_in, stranded_path, warns_of,
  work_at_home, work_of,
}
import ./helpers/faults { fail_each_call, fail_each_change, lose_what_is_not_synced }
import ./helpers/fixtures {
  Damage, Hold, carry_home_by_hand, change_record, copy_to_local, note_in, save_id, write_save,
  write_stranded, write_two_versions,
}
import ./helpers/studio {
  below_here, homeward, in_studio, on_machine, plug_in, save_as, save_if_changed, save_twice,
  strand, unplug, write_work,
}

// Checks that a save was made for want of a comparison, and that one line names what stopped that.
fn expect_saved_in_doubt(result: CommandResult, version: Str, obstacle: Str) {
  expect result.exit_code == 0 and result.stdout == "saved shot as {version}\n"
  expect result.stderr.starts_with("homeward: can't tell whether anything has changed: ")
  expect result.stderr.lines().size == 1 and result.stderr.contains(obstacle)
}

type Forgery = no_record | damaged_record | another_scenes | copied_record

test "a version that was made by hand isn't compared, and nor is an older save in its place"
    with scenarios {
  in_studio(() => {
    write_two_versions()
    forgery = each(Forgery.all)
    match forgery {
      :no_record => scenarios.remove_file("film/shot/v002/.homeward.json")
      :damaged_record => write_file("film/shot/v002/.homeward.json", "damaged")
      :another_scenes => change_record("film/shot/v002", `"shot"`, `"prop"`)
      :copied_record => write_save("film/shot/v003", 2, "bob", "v001")
    }

    if forgery is :copied_record {
      write_work(each("1", "2"))
      expect_saved_in_doubt(save_if_changed("bob", "--from v1"), "v001-side1", "v002")
    }

    write_work("2")
    version = if forgery is :copied_record { "v002-side1" } else { "v003" }
    expect_saved_in_doubt(save_if_changed("ann", "--from v2"), version, "v002")
  })
}

test "a last save that has been damaged doesn't count, whatever its record says" with scenarios {
  set_time_limit(120s)
  in_studio(() => {
    write_save("film/shot/v001", 1, "bob", "v000")
    last = each("film/shot/v001", "film/shot/v002", "usb/stranded-{save_id(2)}")
    if last != "film/shot/v001" { write_save(last, 2, "ann", "v001") }
    write_work(if last == "film/shot/v001" { "1" } else { "2" })
    each(Damage.all).do_to(last, each("shot.blend", "maps/oak.png"))

    result = save_if_changed("ann", "--from v1")
    expect result.stdout.starts_with("saved shot as ")
    expect saved_in("film/shot/{saved_as(result)}") == contents_of("work")
    expect_already("as {saved_as(result)}")
  })
}

test "with the project away and nothing stranded, it says so and saves" with scenarios {
  in_studio(() => {
    save_twice()
    unplug("film")
    result = save_if_changed("ann", "--from v1")
    expect holds_work(stranded_path(result), "one")
    (first_line, rest) = result.stderr.cut('\n')
    expect first_line.contains("can't tell") and first_line.contains("film")
    expect rest == save_as("ann", "--from v1").stderr
  })
}

test "a fallback that can't all be read may hide my last save" with scenarios {
  in_studio(() => {
    save_twice()
    path = write_stranded("usb", 3, "ann", "v001")
    obstacle = each("usb", path, "{path}/.homeward.json")
    on_machine(() => file_details.chmod(below_here(obstacle), 0))
    expect_saved_in_doubt(save_if_changed("ann", "--from v1"), "v003", obstacle)
  })
}

test "a stranded save whose record is cut short is named as why the work is saved again"
    with scenarios {
  in_studio(() => {
    write_save("film/shot/v001", 1, "ann", "v000")
    write_work("1")
    path = write_stranded("usb", 2, "ann", "v001")
    write_file("{path}/.homeward.json", "\{\"id\": \"0000\n")
    expect_saved_in_doubt(save_if_changed("ann", "--from v1"), "v002", path)
    expect saved_in("film/shot/v002") == work_of("1")
  })
}

test "in an outage, a copy that was kept after it came home doesn't pass for my last save"
    with scenarios {
  in_studio(() => {
    unplug("film")
    _ = each(Hold.stray_file, :note).put_on(strand("one"))
    plug_in("film")
    write_work("two")
    expect saved_as(save_as("ann")) == "v002"

    unplug("film")
    write_work("one")
    expect_already("in a fallback: {stranded_path(save_if_changed("ann"))}", "")
  })
}

test "a passing failure never has an older save taken for my last" with scenarios {
  set_time_limit(120s)
  in_studio(() => {
    write_save("film/shot/v001", 1, "ann", "v000")
    write_save("film/shot/v002", 2, "ann", "v001")
    write_save(each("film/shot/v003", "usb/stranded-{save_id(3)}"), 3, "ann", "v001")
    write_work("2")
    on_machine(() => file_details.chmod("film/shot", 0o555))
    result = fail_each_call(240, () => save_if_changed("ann", "--from v1"))
    expect not result.stdout.contains("already")
    if result.exit_code == 0 { expect holds_work(stranded_path(result), "2") }
  })
}

test "whichever call fails, unchanged work is never saved again with no word of why"
    with scenarios {
  set_time_limit(120s)
  in_studio(() => {
    save_twice()
    if each(false, true) {
      unplug("film")
      _ = strand("one", "--from v1")
    }

    result = fail_each_call(150, () => save_if_changed("ann", "--from v1"))
    if result.exit_code == 0 and not result.stdout.contains("already") {
      expect result.stderr.contains("can't tell whether anything has changed: ")
    }
  })
}

type Unsynced = version_name | stranded_name | moved_home

// Leaves a save of "one" that isn't all on the disk yet, as a killed run or an artist might.
// Returns its folder.
fn Unsynced.leave(self) -> Text {
  if self is :moved_home {
    path = carry_home_by_hand()
    on_machine(() => io.remove_tree(below_here(path)))
    return "film/shot/v001"
  }

  if self is :stranded_name { unplug("film") }
  place = saved_as(save_as("ann"))
  folder = if self is :stranded_name { place } else { "film/shot/{place}" }
  draft = below_here("{folder.cut_last('/').0}/.homeward-tmp-1")
  on_machine(() => {
    io.rename(below_here(folder), draft)
    io.rename(draft, below_here(folder), durable: false)
  })

  folder
}

test "a save that's said to be there already survives a power cut" with scenarios {
  in_studio(() => {
    unsynced = each(Unsynced.all)
    folder = unsynced.leave()
    if unsynced is not :moved_home and each(false, true) { unplug("local") }
    is_asked = each(true, false)
    if is_asked {
      expect save_if_changed("ann").stdout.starts_with("shot is already saved ")
    }

    lose_what_is_not_synced()
    expect holds_work(folder, "one") == is_asked
  })
}

test "if any sync of my last save fails, that's told and the work is saved again" with scenarios {
  in_studio(() => {
    folder = each(Unsynced.all).leave()

    // It has three files and two folders, and two more lead to it.
    (result, has_failed) = fail_each_change(7, () => save_if_changed("ann"))
    expect result.stdout.contains("already") == not has_failed

    lose_what_is_not_synced()
    place = saved_as(result)
    expect holds_work(if place.contains("/") { place } else { "film/shot/{place}" }, "one")
    if has_failed { expect warns_of(result, folder, "a sync") }
  })
}

test "a version whose sync is in doubt doesn't count as my last save" with scenarios {
  in_studio(() => {
    path = carry_home_by_hand()
    if each(false, true) {
      copy_to_local(path)
      write_file(note_in(path).replace("usb/", "local/"), "x")
    } else {
      write_file(note_in(path), "x")
    }

    expect_saved_in_doubt(save_if_changed("ann"), "v002", "sync-failed-")
    expect_already("as v002", "")
  })
}

test "comparing a version that was carried home by hand never costs it its fallback copy"
    with scenarios {
  set_time_limit(120s)
  in_studio(() => {
    path = carry_home_by_hand()
    stray = if each(false, true) { Hold.stray_file.put_on(path) } else { none }
    if stray is none { unplug("usb") }
    (result, has_failed) = fail_each_change(30, () => save_if_changed("ann"))
    if not has_failed {
      stderr = if stray is none { "homeward: the fallback usb is missing\n" } else { "" }
      expect result == CommandResult { stdout: "shot is already saved as v001\n", stderr }
    }

    if stray is some(file) { scenarios.remove_file(file) } else { plug_in("usb") }
    _ = homeward("return")
    lose_what_is_not_synced()
    expect holds_work("film/shot/v001", "one") or holds_work(path, "one")
  })
}

test "whatever fails in a save, the next one that succeeds leaves the work on the disk"
    with scenarios {
  in_studio(() => {
    _ = save_as("ann")
    write_work("two")
    is_away = each(false, true)
    if is_away { unplug("film") }

    _ = simulate(() => save_if_changed("ann", "--from v1"))
    expect save_if_changed("ann", "--from v1").exit_code == 0
    lose_what_is_not_synced()
    if is_away { plug_in("film") }
    expect homeward("return").exit_code == 0 and work_at_home() == ["one", "two"]
  })
}
