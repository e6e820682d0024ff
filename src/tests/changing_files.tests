// Files that change while they're being saved.
import io
import server/scenarios { CommandResult, main_host, read_file, write_file }
import /src/bundles
import /src/records
import ./helpers/checks { contents_of, names_in, saved_as, saved_in, work_by_name, work_of }
import ./helpers/faults { pause_at_each_operation, while_scene_is_locked }
import ./helpers/fixtures { write_save, write_stranded, write_two_versions }
import ./helpers/studio { homeward, in_studio, save_as, start, unplug, write_work }

test "a companion that changes during a save is saved whole, or nothing is" with scenarios {
  set_time_limit(120s)
  in_studio(() => {
    (result, has_changed) = pause_at_each_operation(
      120,
      () => save_as("ann"),
      () => {
        write_file("work/maps/oak.png", "a longer map")
        true
      },
    )

    expect names_in("usb").is_empty() and names_in("local").is_empty()
    if result.exit_code == 0 {
      expect read_file("film/shot/v001/maps/oak.png") is some("map one" | "a longer map")
      main_host().run_function(() => {
        bundle = io.Folder.open_to_read("film/shot/v001") catch e { panic("{e}") }
        expect bundles.verify(bundle, records.read(bundle)) succeeds
      })
    } else {
      expect has_changed == true and result.stdout == "" and result.stderr.contains("NOT SAVED")
      expect work_by_name("film/shot").is_empty()
    }
  })
}

// The artist adds a texture, and then saves a scene that uses it.
fn add_elm() {
  write_file("work/maps/elm.png", "elm")
  write_file("work/shot.blend", "uses maps/elm.png")
}

test "a save that first brings a stranded one home has the new scene's new texture" with scenarios {
  in_studio(() => {
    write_save("film/shot/v001", 1, "ann", "v000")
    _ = write_stranded("usb", 2, "ann", "v001")
    run = while_scene_is_locked(() => {
      waiting = start("save work/shot.blend work/maps --artist ann --from v1")
      add_elm()
      waiting
    })

    expect run.wait_for_exit(1m) == 0 and run.stdout().ends_with("saved shot as v003\n")
    expect saved_in("film/shot/v003") == contents_of("work")
  })
}

type Rework = adds_texture | drops_texture | edits_both

// Changes the work a file at a time, and returns each state that its folder is in.
fn Rework.carry_out(self) -> List<Map<Text, Text>> {
  first = contents_of("work")
  match self {
    :adds_texture => write_file("work/maps/elm.png", "elm")
    :drops_texture => scenarios.remove_file("work/maps/oak.png")
    :edits_both => write_file("work/maps/oak.png", "map two")
  }

  second = contents_of("work")
  write_file("work/shot.blend", "scene two")
  [first, second, contents_of("work")]
}

// Returns the files of the save that a run ends by naming.
fn files_of(result: CommandResult) -> Map<Text, Text> {
  place = saved_as(result)
  saved_in(if place.contains("/") { place } else { "film/shot/{place}" })
}

// What a save has to do besides copying the files.
type Errand = checks_latest | brings_one_home | compares | falls_back

fn expect_one_state_saved(errand: Errand, operations: Int) {
  in_studio(() => {
    write_two_versions()
    write_save("film/shot/v003", 3, "ann", "v002")
    if errand is :brings_one_home { _ = write_stranded("usb", 4, "ann", "v002") }
    if errand is :falls_back { unplug("film") }
    options = if errand is :compares { "--if-changed" } else { "" }

    rework = each(Rework.all)
    (result, states) = pause_at_each_operation(
      operations,
      () => homeward("save work/shot.blend work/maps --artist ann --from v2 {options}"),
      () => rework.carry_out(),
    )

    if result.exit_code == 0 {
      expect (states else [work_of("one")]).has(files_of(result))
      expect result.stdout.contains("in a fallback") == (errand is :falls_back)
    } else {
      // Only the first reading of the files is refused, before any folder is touched.
      expect result.stdout == "" and result.stderr.lines().size == 1
      expect result.stderr.starts_with("homeward: NOT SAVED: \"work/")
    }
  })
}

test "whenever my files change during a save, it has them as they stood together" with scenarios {
  set_time_limit(120s)
  expect_one_state_saved(:checks_latest, 200)
}

test "so does a save that brings a stranded one home first" with scenarios {
  set_time_limit(120s)
  expect_one_state_saved(:brings_one_home, 450)
}

test "so does a save that compares them first" with scenarios {
  set_time_limit(120s)
  expect_one_state_saved(:compares, 260)
}

test "so does a save that falls back" with scenarios {
  set_time_limit(120s)
  expect_one_state_saved(:falls_back, 170)
}

test "however often my files change while a save waits, it's made" with scenarios {
  in_studio(() => {
    write_save("film/shot/v001", 1, "ann", "v000")
    if each(false, true) { _ = write_stranded("usb", 2, "ann", "v001") }
    (options, seconds) = (each("", "--if-changed"), each(5, 100))
    (run, states) = while_scene_is_locked(() => {
      waiting = start("save work/shot.blend work/maps --artist ann --from v1 {options}")
      var seen: List<Map<Text, Text>> = []
      for second in 0..seconds {
        write_work("{second}")
        seen.push(work_of("{second}"))
        scenarios.wait(1s)
      }

      (waiting, seen)
    })

    expect run.wait_for_exit(1m) == 0
    expect states.has(files_of(CommandResult { stdout: run.stdout() }))
  })
}
