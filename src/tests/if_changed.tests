// Which save `--if-changed` compares, and what counts as a change.
import file_details
import io
import server/scenarios { write_file }
import ./helpers/checks {
  contents_of, expect_already, printed, saved_in, stranded_path, work_in_fallbacks, work_of,
}
import ./helpers/fixtures { Hold, change_record, write_save, write_stranded, write_two_versions }
import ./helpers/studio {
  below_here, in_studio, on_machine, open_as, plug_in, save_as, save_desk, save_if_changed,
  save_twice, strand, strand_two_saves, unplug, write_work,
}

test "--if-changed only compares my last save, so going back is a change" with scenarios {
  in_studio(() => {
    write_save("film/shot/v001", 1, "ann", "v000")
    write_save("film/shot/v002", 2, "ann", "v001")
    write_work("2")
    expect_already("as v002")

    for (map, version) in [("elm 2", "v003"), ("map 2", "v004")] {
      write_file("work/maps/oak.png", map)
      expect save_if_changed("ann", "--from v1") == printed("saved shot as {version}")
      expect saved_in("film/shot/{version}") == contents_of("work")
      expect_already("as {version}")
    }
  })
}

test "a working folder is already saved as what was opened, until it's changed" with scenarios {
  in_studio(() => {
    write_two_versions()
    expect open_as("ann") == printed("opened shot v002 in desk")
    expect save_desk("ann", "--if-changed") == printed("shot is already saved as v002")
    write_file("desk/notes.txt", "")
    expect save_desk("ann", "--if-changed") == printed("saved shot as v003")
    expect save_desk("ann", "--if-changed") == printed("shot is already saved as v003")
    scenarios.remove_file("desk/notes.txt")
    expect save_desk("ann", "--if-changed") == printed("saved shot as v004")
  })
}

test "my last save may be a side version, and only counts for saves from the same version"
    with scenarios {
  in_studio(() => {
    write_two_versions()
    write_save("film/shot/v001-side1", 3, "ann", "v001")
    write_work("3")
    expect_already("as v001-side1")
    expect save_if_changed("ann", "--from v2") == printed("saved shot as v003")
    expect saved_in("film/shot/v003") == work_of("3")
  })
}

test "in an outage, my last save is my newest stranded one for this scene and project"
    with scenarios {
  in_studio(() => {
    unplug("film")
    _ = write_stranded("usb", 2, "ann", "v001")
    last = write_stranded(each("usb", "local"), 3, "ann", "v001")
    _ = write_stranded("usb", 4, "bob", "v001")
    _ = write_stranded("usb", 5, "ann", "v002")
    change_record(write_stranded("usb", 6, "ann", "v001"), `"shot"`, `"prop"`)
    change_record(write_stranded("usb", 7, "ann", "v001"), "/here/film", "/here/advert")
    write_work("3")
    expect_already("in a fallback: {last}")

    write_work(each("2", "4", "5", "6", "7"))
    expect_already("in a fallback: {stranded_path(save_if_changed("ann", "--from v1"))}")
  })
}

type Change = same_size_and_date | added | added_empty | removed | renamed | swapped

test "any change of names or bytes is saved, and a new date isn't one" with scenarios {
  in_studio(() => {
    write_file("work/maps/elm.png", "map elm")
    expect save_if_changed("ann") == printed("saved shot as v001")
    scenarios.wait(1h)
    write_work("one")
    expect_already("as v001", "")

    match each(Change.all) {
      :same_size_and_date => {
        file = below_here(each("work/shot.blend", "work/maps/oak.png"))
        on_machine(() => {
          stat = io.stat(file) else panic("no file")
          io.save(file, io.read_text(file).upper_ascii())
          file_details.set_times(file, stat.modified, stat.modified)
        })
      }
      :added => write_file("work/maps/ash.png", "map one")
      :added_empty => write_file("work/maps/ash.png", "")
      :removed => scenarios.remove_file("work/maps/elm.png")
      :renamed => on_machine(() => io.rename("work/maps/elm.png", "work/maps/ash.png"))
      :swapped => {
        write_file("work/maps/elm.png", "map one")
        write_file("work/maps/oak.png", "map elm")
      }
    }

    expect save_if_changed("ann") == printed("saved shot as v002")
    expect saved_in("film/shot/v002") == contents_of("work")
  })
}

test "--if-changed goes by --name and --artist, and without it every save is made" with scenarios {
  in_studio(() => {
    expect save_if_changed("ann") == printed("saved shot as v001")
    expect save_if_changed("ann", "--name prop") == printed("saved prop as v001")
    expect save_if_changed("ann", "--name prop") == printed("prop is already saved as v001")
    expect save_if_changed("bob") == printed("saved shot as v000-side1")
    expect save_as("ann") == printed("saved shot as v002")
  })
}

test "the version that I came from may be a side one, and is called by its folder's name"
    with scenarios {
  in_studio(() => {
    (folder, from) = each(("V1", "v1"), ("v001-side1", "v1-side1"))
    write_save("film/shot/{folder}", 1, "bob", "v000")
    write_file("film/shot/{folder}/shot.blend1", "An extra file doesn't count.")
    write_work("1")
    expect_already("as {folder}", "--from {from}")
  })
}

test "my stranded saves come home first, and are then named by their versions" with scenarios {
  in_studio(() => {
    (first, second) = strand_two_saves()
    is_held = each(false, true)
    if is_held { _ = Hold.stray_file.put_on(second) }
    homecoming = "shot is home as v002, from {first}\nshot is home as v003, from {second}"
    expect save_if_changed("ann", "--from v1")
      == printed("{homecoming}\nshot is already saved as v003")
    expect_already("as v003")
    expect work_in_fallbacks().size == if is_held { 1 } else { 0 }
  })
}

test "a project that can't be written to is still compared, along with the stranded saves"
    with scenarios {
  in_studio(() => {
    save_twice()
    on_machine(() => {
      for entry in io.walk("film", _ => true) {
        file_details.chmod(entry.path, if entry.stat.kind == :file { 0o444 } else { 0o555 })
      }

      file_details.chmod("film", 0o555)
    })

    expect_already("as v002")
    for work in ["two", "one"] {
      write_work(work)
      expect_already("in a fallback: {stranded_path(save_if_changed("ann", "--from v1"))}")
    }
  })
}

test "a missing fallback is passed over, and a save on it counts once it's back" with scenarios {
  in_studio(() => {
    save_twice()
    unplug("film")
    path = strand("two", "--from v1")
    plug_in("film")
    unplug("usb")
    write_work("one")
    expect_already("as v002", stderr: "homeward: the fallback usb is missing\n")

    plug_in("usb")
    expect save_if_changed("ann", "--from v1")
      == printed("shot is home as v003, from {path}\nsaved shot as v004")
  })
}

test "already saved comes with the name of each fallback that's missing" with scenarios {
  in_studio(() => {
    write_save("film/shot/v001", 1, "ann", "v000")
    write_work("1")
    is_stranded = each(false, true)
    if is_stranded { unplug("film") }
    place = if is_stranded { "in a fallback: {strand("1", "--from v1")}" } else { "as v001" }
    expect_already(
      place,
      "--from v1 -f stick -f drive",
      "homeward: the fallback stick is missing\nhomeward: the fallback drive is missing\n",
    )
  })
}

test "a clock that goes back doesn't hide my last side version" with scenarios {
  in_studio(() => {
    write_two_versions()
    expect save_if_changed("ann", "--from v1") == printed("saved shot as v001-side1")
    scenarios.move_clock(-1h)
    for (work, version) in [("two", "v001-side2"), ("one", "v001-side3")] {
      write_work(work)
      expect save_if_changed("ann", "--from v1") == printed("saved shot as {version}")
      expect_already("as {version}")
    }
  })
}
