// The `status` and `history` commands.
import file_details
import io
import server/scenarios { CommandResult, main_host, run_command, write_file }
import ./helpers/checks { lists_in_order, printed }
import ./helpers/faults { fail_each_call }
import ./helpers/fixtures { change_record, record_in, write_save, write_stranded }
import ./helpers/studio { homeward, in_studio, on_machine, save_twice, strand, unplug }

test "a damaged record is reported, and hides no other save" with scenarios {
  in_studio(() => {
    unplug("film")
    write_file("usb/stranded-whale.png", "not a save")
    write_file("{strand("first")}/.homeward.json", each("", "\{}", "[1"))
    second = strand("second")
    expect lists_in_order([second])
    result = homeward("status")
    expect result.exit_code == 1 and result.stderr.count("has no usable record") == 1
  })
}

test "status marks another project's save, and no name can forge a line" with scenarios {
  in_studio(() => {
    unplug("film")
    path = strand("one")
    expect homeward("status").stdout.ends_with("Z: {path}\n")
    expect run_command("-p advert -f usb status").stdout
      .ends_with(", for the project /here/film: {path}\n")

    record = record_in(path)
    write_file("{path}/.homeward.json", record.replace(`"ann"`, `"ann\nshot from v009"`))
    expect lists_in_order([path])
  })
}

// Runs a command, and checks that it tries no write, sync or other change.
fn only_reading(arguments: Str) -> CommandResult {
  changes = main_host().edit_disk(disk => disk.changes_tried)
  result = homeward(arguments)
  expect main_host().edit_disk(disk => disk.changes_tried) == changes
  result
}

test "history lists the versions, each main one before its sides" with scenarios {
  in_studio(() => {
    write_save("film/shot/v001", 1, "ann", "v000")
    write_save("film/shot/v002", 2, "bob", "v001")
    write_save("film/shot/v001-side1", 3, "ann", "v001")
    write_file("film/shot/v003/shot.blend", "by hand")
    write_file("film/shot/notes.txt", "not a version")
    expect only_reading("history shot") == printed("""
      v001 from v000 by ann at 2026-01-01T00:01:00.000Z
      v001-side1 from v001 by ann at 2026-01-01T00:03:00.000Z
      v002 from v001 by bob at 2026-01-01T00:02:00.000Z
      v003 made by hand
      """)
  })
}

test "history goes by number, and not by name" with scenarios {
  in_studio(() => {
    names: List<Text> = ["v9", "V10", "v999", "v999-side2", "v999-side10", "v1000"]
    for name in names { write_file("film/shot/{name}/shot.blend", "by hand") }
    expect homeward("history shot") == printed(names.map(name => "{name} made by hand").join("\n"))
  })
}

test "history goes by the records alone, and needs no lock" with scenarios {
  in_studio(() => {
    write_save("film/shot/v001", 1, "ann", "v000")
    write_file("film/shot/v001/shot.blend", "edited")
    for name in ["v002", "v003"] { write_save("film/shot/{name}", 2, "ann", "v001") }
    write_save("film/shot/v004", 4, "ann", "v001")
    change_record("film/shot/v004", `"shot"`, `"prop"`)
    write_file("film/shot/v005/.homeward.json", "damaged")

    _lock = on_machine(() => io.lock("film/shot/.homeward-lock"))
    expect homeward("history shot") == printed("""
      v001 from v000 by ann at 2026-01-01T00:01:00.000Z
      v002 made by hand
      v003 made by hand
      v004 made by hand
      v005 made by hand
      """)
  })
}

test "history ends with the scene's stranded saves that aren't known to be home" with scenarios {
  in_studio(() => {
    write_save("film/shot/v001", 1, "ann", "v000")
    home = write_stranded("usb", 1, "ann", "v000")
    second = write_stranded("local", 2, "ann", "v001")
    third = write_stranded("usb", 3, "bob", "v001")
    change_record(write_stranded("usb", 4, "ann", "v001"), `"shot"`, `"prop"`)
    change_record(write_stranded("usb", 5, "ann", "v001"), "/here/film", "/here/advert")
    waiting = """
      shot from v001 by ann at 2026-01-01T00:02:00.000Z: {second}
      shot from v001 by bob at 2026-01-01T00:03:00.000Z: {third}
      """

    first = "from v000 by ann at 2026-01-01T00:01:00.000Z"
    expect homeward("status").stdout.contains(waiting)
    expect only_reading("history shot") == printed("v001 {first}\n{waiting}")

    unplug("film")
    if each(false, true) { on_machine(() => io.make_folders("film")) }
    result = only_reading("history shot")
    expect result.exit_code == 1 and result.stderr.contains("film")
    expect result.stdout == "shot {first}: {home}\n{waiting}\n"
  })
}

test "history exits as status does, and with 1 if there's nothing to list" with scenarios {
  in_studio(() => {
    expect only_reading("history shot")
      == CommandResult { exit_code: 1, stderr: "homeward: found no save of shot\n" }

    write_file("film/shot/v001/shot.blend", "by hand")
    is_missing = each(true, false)
    if is_missing { unplug("usb") } else { on_machine(() => file_details.chmod("usb", 0)) }
    status_result = homeward("status")
    expect status_result.exit_code == if is_missing { 0 } else { 1 }
    expect homeward("history shot")
      == CommandResult { ..status_result, stdout: "v001 made by hand\n" }
  })
}

test "a failed read doesn't make a version pass for one made by hand, or hide the others"
    with scenarios {
  in_studio(() => {
    save_twice()
    whole = homeward("history shot")
    result = fail_each_call(50, () => homeward("history shot"))
    expect result == whole or (result.exit_code == 1 and result.stderr != "")
    expect result.stdout.lines().all(line => whole.stdout.contains(line))
    if result.stderr.contains("of shot: ") { expect result.stdout.lines().size == 1 }
  })
}
