// A simulated machine to run the real program on, and the commands that the tests give it.
import file_details
import io
import server/scenarios { CommandResult, main_host, run_command, write_file }
import /src/main
import ./checks { printed, stranded_path }

// Runs a test on a machine that has a project, two fallbacks, and a scene with one companion.
pub fn in_studio(test_body: fn()) {
  scenarios.run(main.main, autostart: false, () => {
    write_file("/etc/passwd", "root:x:0:0:root:/root:/bin/sh\n")
    expect homeward("init") == CommandResult {}
    on_machine(() => for fallback in ["usb", "local"] { io.make_folders("./{fallback}") })
    write_work("one")
    test_body()
  })
}

pub fn on_machine<R>(f: fn() -> R fails io.Error) -> R {
  main_host().run_function(() => f() catch e { panic("{e}") })
}

pub fn below_here(path: Str) -> Path {
  if path == "." { return "." }
  Path.inside(".", path) else panic("{path} isn't below the current directory")
}

pub fn unplug(folder: Str) { on_machine(() => io.rename("./{folder}", "./{folder}-away")) }

pub fn plug_in(folder: Str) { on_machine(() => io.rename("./{folder}-away", "./{folder}")) }

// Makes some links, and returns each of several ways to name the folder `work`.
pub fn each_spelling_of_work() -> Text {
  if not on_machine(() => io.exists("link")) {
    on_machine(() => {
      file_details.make_symlink("work", "link")
      file_details.make_symlink("/here/work/maps", "maps-link")
      file_details.make_symlink("maps-link", "chain")
    })
  }

  each("work", "/here/usb/../work/.", "link", "link/maps/..", "maps-link/..", "chain/../../link")
}

pub fn write_work(text: Str) {
  write_file("work/shot.blend", "scene {text}")
  write_file("work/maps/oak.png", "map {text}")
}

pub fn homeward(arguments: Str) -> CommandResult {
  run_command("-p film -f usb -f local {arguments}")
}

// Starts a command, and gives it time to get as far as it can.
pub fn start(arguments: Str) -> scenarios.HostProcess {
  run = scenarios.start_command("-p film -f usb -f local {arguments}")
  scenarios.wait(1s)
  run
}

pub fn save_as(artist: Str, options: Str = "") -> CommandResult {
  homeward("save work/shot.blend work/maps/oak.png --artist {artist} {options}")
}

// Ann saves v001, and then v002 from it.
pub fn save_twice() {
  expect save_as("ann") == printed("saved shot as v001")
  expect save_as("ann", "--from v1") == printed("saved shot as v002")
}

pub fn save_desk(artist: Str, options: Str = "") -> CommandResult {
  homeward("save desk/shot.blend --artist {artist} {options}")
}

pub fn open_as(artist: Str, options: Str = "") -> CommandResult {
  homeward("open shot desk --artist {artist} {options}")
}

pub fn save_if_changed(artist: Str, options: Str = "") -> CommandResult {
  homeward("save work/shot.blend work/maps --artist {artist} --if-changed {options}")
}

// Saves new work while the project is away, and returns where it went.
pub fn strand(text: Str, options: Str = "") -> Text {
  write_work(text)
  stranded_path(save_as("ann", options))
}

// Saves v001, and then strands "two" on usb and "three" on local, both from v001. Returns their
// paths, with the project and both fallbacks back.
pub fn strand_two_saves() -> (Text, Text) {
  expect save_as("ann") == printed("saved shot as v001")
  unplug("film")
  first = strand("two", "--from v1")
  on_machine(() => file_details.chmod("usb", 0o555))
  second = strand("three", "--from v1")
  on_machine(() => file_details.chmod("usb", 0o755))
  plug_in("film")
  (first, second)
}
