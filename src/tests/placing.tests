// Which version a save becomes, by the records and by the files of the latest version.
import file_details
import io
import server/scenarios { read_file, write_file }
import ./helpers/checks { holds_work, names_in, printed, saved_as, warns_of }
import ./helpers/faults { fail_each_call, pause_at_each_operation }
import ./helpers/fixtures { Damage, record_in }
import ./helpers/studio {
  homeward, in_studio, on_machine, plug_in, save_as, save_twice, strand, unplug, write_work,
}

test "saves become numbered versions, which record where they came from" with scenarios {
  in_studio(() => {
    expect save_as("ann") == printed("saved shot as v001")
    write_work("two")
    expect save_as("bob", "--from v1") == printed("saved shot as v002")
    expect holds_work("film/shot/v001", "one") and holds_work("film/shot/v002", "two")
    expect record_in("film/shot/v002").contains(`"came_from": "v001"`)
  })
}

test "a save that missed a colleague's version goes to the side" with scenarios {
  in_studio(() => {
    _ = save_as("ann")
    _ = save_as("bob", "--from v1")
    expect save_as("ann", "--from v1") == printed("saved shot as v001-side1")
  })
}

test "a version that was made or copied by hand is a colleague's" with scenarios {
  in_studio(() => {
    _ = save_as("ann")
    write_file("film/shot/v002/shot.blend", "by hand")
    if each(true, false) {
      record = record_in("film/shot/v001")
      write_file("film/shot/v002/.homeward.json", each(record, "damaged"))
    }

    expect save_as("ann", "--from v1") == printed("saved shot as v001-side1")
  })
}

test "a version that was copied from another scene is a colleague's" with scenarios {
  in_studio(() => {
    _ = save_as("ann")
    _ = save_as("ann", "--name prop")
    record = record_in("film/prop/v001")
    write_file("film/shot/v002/.homeward.json", record)
    write_file("film/shot/v002/shot.blend", "bob's work")
    expect save_as("ann", "--from v1") == printed("saved shot as v001-side1")
  })
}

type Oddity = unreadable | plain_file | link

test "a version that can't be opened is a colleague's, and doesn't stop a save" with scenarios {
  in_studio(() => {
    _ = save_as("ann")
    match each(Oddity.all) {
      :unreadable => {
        _ = save_as("ann")
        on_machine(() => file_details.chmod("film/shot/v002", 0))
      }
      :plain_file => write_file("film/shot/v002", "by hand")
      :link => on_machine(() => file_details.make_symlink("v001", "film/shot/v002"))
    }

    expect save_as("ann", "--from v1") == printed("saved shot as v001-side1")
  })
}

test "a save goes to the side of a version that was edited, unless it came from it" with scenarios {
  in_studio(() => {
    save_twice()
    write_file("film/shot/v002/shot.blend", "bob's work")
    result = save_as("ann", "--from v1")
    expect saved_as(result) == "v001-side1" and warns_of(result, "v002", "edited")
    expect save_as("ann", "--from v2") == printed("saved shot as v003")
  })
}

test "stranded saves come home to the side of a version that has lost a file" with scenarios {
  in_studio(() => {
    save_twice()
    unplug("film")
    (first, second) = (strand("three", "--from v1"), strand("four", "--from v1"))
    plug_in("film")
    scenarios.remove_file("film/shot/v002/maps/oak.png")
    result = homeward("return")
    expect result.exit_code == 0 and warns_of(result, "v002", "edited")
    expect result.stdout
      == "shot is home as v001-side1, from {first}\nshot is home as v001-side2, from {second}\n"
  })
}

test "an edit to an earlier version doesn't count, and nor does an extra file" with scenarios {
  in_studio(() => {
    save_twice()
    expect save_as("ann", "--from v1") == printed("saved shot as v003")
    write_file("film/shot/v002/shot.blend", "bob's work")
    write_file("film/shot/v003/shot.blend1", "a backup")
    expect save_as("ann", "--from v1") == printed("saved shot as v004")
  })
}

test "however the latest version differs from its record, no save buries it" with scenarios {
  set_time_limit(120s)
  in_studio(() => {
    save_twice()
    latest = each("v002", "V2")
    if latest != "v002" {
      on_machine(() => io.rename("film/shot/v002", "film/shot/{latest}"))
    }

    each(Damage.all).do_to("film/shot/{latest}", each("shot.blend", "maps/oak.png"))

    is_away = each(false, true)
    if is_away { unplug("film") }
    var result = save_as("ann", "--from v1")
    if is_away {
      plug_in("film")
      result = homeward("return")
    }

    expect result.exit_code == 0 and warns_of(result, latest, "edited")
    expect names_in("film/shot") == (["v001", "v001-side1", latest].map(name => copy name)).sorted()
  })
}

// An edit that comes after the check is no different from one that comes after the save.
test "a version that's edited during a save keeps the edit, and doesn't strand the save"
    with scenarios {
  set_time_limit(120s)
  in_studio(() => {
    save_twice()
    (result, edit_made) = pause_at_each_operation(
      160,
      () => save_as("ann", "--from v1"),
      () => write_file("film/shot/v002/maps/oak.png", "bob's work"),
    )

    expect saved_as(result)
      == if warns_of(result, "v002", "edited") { "v001-side1" } else { "v003" }
    if edit_made is not none {
      expect read_file("film/shot/v002/maps/oak.png") == "bob's work"
    }
  })
}

test "a passing failure neither hides an edit nor passes for one" with scenarios {
  set_time_limit(120s)
  in_studio(() => {
    save_twice()
    is_edited = each(false, true)
    if is_edited { write_file("film/shot/v002/maps/oak.png", "bob's work") }
    result = fail_each_call(160, () => save_as("ann", "--from v1"))

    // Only a failure to read the artist's own files stops the save.
    if result.exit_code != 0 {
      expect not result.stderr.contains("film/") and names_in("film/shot") == ["v001", "v002"]
      return
    }

    expect homeward("return").exit_code == 0
    expect names_in("film/shot")
      == if is_edited { ["v001", "v001-side1", "v002"] } else { ["v001", "v002", "v003"] }
  })
}
