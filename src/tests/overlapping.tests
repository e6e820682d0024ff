// Runs that are under way at the same time.
import file_details
import io
import sim
import tasks
import server/scenarios { read_file, run_command, write_file }
import ./helpers/checks {
  expect_already, expect_home, expect_next_versions, has_version, holds_work, names_in, opened_in,
  printed, saved_as, saved_in, work_at_home, work_in_fallbacks,
}
import ./helpers/faults { pause_at_each_operation, while_scene_is_locked }
import ./helpers/fixtures { change_record, write_save }
import ./helpers/studio {
  homeward, in_studio, on_machine, plug_in, save_as, save_twice, start, strand_two_saves, unplug,
  write_work,
}

test "two returns at once bring each save home once" with scenarios {
  in_studio(() => {
    _ = strand_two_saves()
    results = simulate(only: [], () => tasks.map_index(2, _ => homeward("return")))
    expect results.all(result => result.exit_code == 0 and result.stderr == "")
    expect results.sum(result => result.stdout.count("is home")) == 2
    expect_next_versions()
  })
}

test "a colleague who saves during a return is never overwritten or buried" with scenarios {
  in_studio(() => {
    _ = strand_two_saves()
    write_work("bob's")
    results = simulate(only: [], () => tasks.map_index(2, i => {
      if i == 0 { homeward("return") } else { save_as("bob", "--from v1") }
    }))

    expect results.all(result => result.exit_code == 0)
    if results[1] == printed("saved shot as v002") {
      expect holds_work("film/shot/v002", "bob's")
      expect_home("v001-side1", "v001-side2")
    } else {
      expect holds_work("film/shot/v001-side1", "bob's")
      expect_home("v002", "v003")
    }
  })
}

test "three artists who save at once all keep their work" (is_away: Bool) with scenarios {
  in_studio(() => {
    if is_away { unplug("film") }
    results = simulate(only: [], () => tasks.map_index(3, i => save_as("artist{i}")))
    expect results.all(result => result.exit_code == 0)
    if is_away {
      expect names_in("usb").size == 3
      plug_in("film")
    }

    expect homeward("return").exit_code == 0
    expect names_in("film/shot") == ["v000-side1", "v000-side2", "v001"]
  })
}

test "a colleague who ignores the lock isn't overwritten either" with scenarios {
  set_time_limit(120s)
  in_studio(() => {
    _ = save_as("ann")
    write_work("two")
    (result, was_first) = pause_at_each_operation(
      120,
      () => save_as("ann", "--from v1"),
      () => {
        is_free = read_file("film/shot/v002/shot.blend") is none
        if is_free { write_file("film/shot/v002/shot.blend", "by hand") }
        is_free
      },
    )

    expect result.exit_code == 0 and homeward("return").exit_code == 0
    if was_first == true {
      expect read_file("film/shot/v002/shot.blend") == "by hand"
      expect holds_work("film/shot/v001-side1", "two")
    } else {
      expect work_at_home() == ["one", "two"]
    }
  })
}

// Saves v001, and opens it into the folders d1 and d2.
fn open_two_folders() {
  _ = save_as("ann")
  for folder in ["d1", "d2"] {
    expect homeward("open shot {folder} --artist ann").exit_code == 0
  }
}

test "a slow save doesn't go on top of one that I began later" with scenarios {
  in_studio(() => {
    open_two_folders()
    write_file("d1/shot.blend", "older")
    write_file("d2/shot.blend", "newer")
    (older, newer) = sim.pause_at_file_operation(
      30,  // It's reading its files.
      1m,
      () => homeward("save d1/shot.blend --artist ann"),
      _ => homeward("save d2/shot.blend --artist ann"),
    )

    expect newer == printed("saved shot as v002") and older == printed("saved shot as v001-side1")
    expect read_file("film/shot/v002/shot.blend") == "newer"
    expect read_file("film/shot/v001-side1/shot.blend") == "older"
  })
}

// Which of two saves finds the project away.
type Away = neither | older | newer | both

// The older save is paused before each of its file operations in turn, while the artist saves
// again.
fn expect_newest_on_top(is_one_folder: Bool, options: Str, operations: Int) {
  in_studio(() => {
    open_two_folders()
    write_file("d1/shot.blend", "1")
    away = each(Away.all)
    if away is :older | :both { unplug("film") }

    (older, newer) = pause_at_each_operation(
      operations,
      () => homeward("save d1/shot.blend --artist ann {options}"),
      () => {
        scenarios.wait(1s)
        if away is :older { plug_in("film") } else if away is :newer { unplug("film") }
        folder = if is_one_folder { "d1" } else { "d2" }
        write_file("{folder}/maps/elm.png", "elm")
        write_file("{folder}/shot.blend", "2")
        run = start("save {folder}/shot.blend --artist ann")
        if away is :older { unplug("film") } else if away is :newer { plug_in("film") }
        run
      },
    )

    run = newer else return
    expect run.wait_for_exit(1m) == 0 and not run.stdout().contains("side")
    if away is :older | :both { plug_in("film") }
    expect homeward("return").exit_code == 0

    versions = names_in("film/shot")
    latest = versions.last_where(name => not name.contains("side")) else panic("no version")
    expect saved_in("film/shot/{latest}") == opened_in(if is_one_folder { "d1" } else { "d2" })
    if not is_one_folder {
      expect older.exit_code == 0
      expect versions.count(name => read_file("film/shot/{name}/shot.blend") == "1") == 1
    }
  })
}

test "however two of my saves overlap, both are kept and the newer is the latest" with scenarios {
  set_time_limit(120s)
  expect_newest_on_top(is_one_folder: false, "", 160)
}

test "so is the newer if the older is a timer's, from the same folder" with scenarios {
  set_time_limit(120s)
  expect_newest_on_top(is_one_folder: true, "--if-changed", 220)
}

test "a timer and a save by hand that wait for the lock leave the new texture on top"
    with scenarios {
  in_studio(() => {
    open_two_folders()
    runs = while_scene_is_locked(() => {
      timer = start("save d1/shot.blend --artist ann --if-changed")
      write_file("d1/maps/elm.png", "elm")
      by_hand = start("save d1/shot.blend --artist ann")
      scenarios.wait(10ms * each(0..20))  // This varies which of them gets the lock.
      [timer, by_hand]
    })

    expect runs.all(run => run.wait_for_exit(1m) == 0 and not run.stdout().contains("side"))
    expect names_in("film/shot")[1..].all(name => saved_in("film/shot/{name}") == opened_in("d1"))
  })
}

test "a save that's held up and finds newer files isn't buried by one that began after it"
    with scenarios {
  set_time_limit(120s)
  in_studio(() => {
    open_two_folders()
    unplug("film")
    _ = sim.pause_at_file_operation(
      each(1..=60),
      1m,
      () => homeward("save d1/shot.blend --artist ann"),
      _ => {
        write_file("d1/shot.blend", "2")
        expect start("save d1/shot.blend --artist ann").exit_code() == 0
        write_file("d1/shot.blend", "3")
      },
    )

    plug_in("film")
    expect homeward("return").exit_code == 0
    scenes = names_in("film/shot")[1..].map(name => read_file("film/shot/{name}/shot.blend"))
    expect scenes == ["2", "3"] or scenes == ["2"]
  })
}

type Meanwhile = edit_before | mode_after | edit_after | removal_after

test "a save that has to read its files again is as new as their last edit" with scenarios {
  set_time_limit(120s)
  in_studio(() => {
    open_two_folders()
    write_file("d2/shot.blend", "from d2")
    meanwhile = each(Meanwhile.all)
    runs = while_scene_is_locked(() => {
      first = start("save d1/shot.blend --artist ann")
      if meanwhile is :edit_before { write_file("d1/shot.blend", "from d1") }
      scenarios.wait(10ms * each(1..10))  // This varies which of them gets the lock.
      second = start("save d2/shot.blend --artist ann")
      match meanwhile {
        :edit_before => {}
        :mode_after => on_machine(() => file_details.chmod("d1/shot.blend", 0o600))
        :edit_after => write_file("d1/shot.blend", "from d1")
        :removal_after => scenarios.remove_file("d1/maps/oak.png")
      }

      [first, second]
    })

    expect runs.all(run => run.wait_for_exit(1m) == 0)
    latest = names_in("film/shot").last() else panic("no version")
    expect saved_in("film/shot/{latest}")
      == opened_in(if meanwhile is :edit_before | :mode_after { "d2" } else { "d1" })
  })
}

test "a timer that fires again while its last save is being copied in waits for that"
    with scenarios {
  set_time_limit(120s)
  in_studio(() => {
    _ = save_as("ann")
    write_work("two")
    command = "-p film save work/shot.blend work/maps --artist ann --from v1 --if-changed"
    (first, second) = pause_at_each_operation(
      220,
      () => run_command(command),
      () => {
        is_copying = on_machine(() => io.list_names("film/shot")).size > 2
        run = scenarios.start_command(command)
        scenarios.wait(5s)
        (is_copying, run)
      },
    )

    expect first.exit_code == 0
    (is_copying, run) = second else return
    expect run.wait_for_exit(1m) == 0
    if is_copying {
      expect run.stdout() == "shot is already saved as v002\n" and work_at_home() == ["one", "two"]
    }
  })
}

// Another run gets the scene's lock if it can, names a version with the timer's files, and then
// takes that back, as it would if the name failed its sync.
test "a timer never names a version that another run is about to take back" with scenarios {
  set_time_limit(120s)
  in_studio(() => {
    _ = save_as("ann")
    write_work("2")
    (timer, lock) = pause_at_each_operation(
      220,
      () => start("save work/shot.blend work/maps --artist ann --from v1 --if-changed"),
      () => {
        held = on_machine(() => io.lock("film/shot/.homeward-lock", wait: 0s) catch _ { none })
        if held is none or has_version("v002") { return none }
        write_save("film/shot/v002", 2, "ann", "v001")
        change_record("film/shot/v002", `"stamp": 1`, `"stamp": 2`)  // So it's the last save.
        held
      },
    )

    if lock is some(some(_)) { on_machine(() => io.remove_tree("film/shot/v002")) }
    drop(lock)
    expect timer.wait_for_exit(1m) == 0 and timer.stdout() == "saved shot as v002\n"
    expect work_at_home() == ["one", "2"]
  })
}

test "a run that never gives up the scene's lock doesn't get unchanged work stranded"
    with scenarios {
  in_studio(() => {
    save_twice()
    _lock = on_machine(() => io.lock("film/shot/.homeward-lock"))
    expect_already("as v002")
  })
}

test "a timer, a return and a colleague at once lose no work, and bury none" with scenarios {
  in_studio(() => {
    _ = strand_two_saves()
    write_file("bobs/shot.blend", "scene bob")
    write_file("bobs/maps/oak.png", "map bob")
    work = each("three", "two")
    write_work(work)
    results = simulate(
      only: [],
      () => tasks.map(
        [
          "save work/shot.blend work/maps --artist ann --from v1 --if-changed",
          "save bobs/shot.blend bobs/maps --artist bob --from v1 --if-changed",
          "return",
        ],
        command => homeward(command),
      ),
    )

    expect results.all(result => result.exit_code == 0) and work_in_fallbacks().is_empty()
    expect results[0].stdout.contains("already") == (work == "three")
    expect holds_work("film/shot/{saved_as(results[0])}", work)
    expect work_at_home().count(each => each == "bob") == 1
    expect work_at_home().size == if work == "three" { 4 } else { 5 }
  })
}
