// Saves that the tests write, copy or damage by hand.
import file_details
import io
import server/scenarios { CommandResult, read_file, write_file }
import /src/records
import ./checks { stranded_path }
import ./studio {
  below_here, homeward, on_machine, open_as, plug_in, save_as, save_desk, strand, unplug,
}

pub fn save_id(minute: Int) -> Text { "00000000-0000-4000-8000-{minute.zero_pad(12)}" }

fn digest_of(path: Str) -> Text { on_machine(() => records.digest(io.open(below_here(path)))) }

// Writes a save of shot with a record like those of earlier releases. It was made at the given
// minute of 2026, which is also its id and the text of its files.
pub fn write_save(folder: Str, minute: Int, artist: Str, came_from: Str) {
  write_file("{folder}/shot.blend", "scene {minute}")
  write_file("{folder}/maps/oak.png", "map {minute}")
  stamp = 1_767_225_600_000_000 + minute * 60_000_000
  write_file(
    "{folder}/.homeward.json",
    """
      \{"id": "{save_id(minute)}", "project": "/here/film", "scene": "shot",
        "origin": \{"artist": "{artist}", "stamp": {stamp}, "came_from": "{came_from}"},
        "saved_at": "2026-01-01T00:{minute.zero_pad(2)}:00Z",
        "files": \{"shot.blend": "{digest_of("{folder}/shot.blend")}",
          "maps/oak.png": "{digest_of("{folder}/maps/oak.png")}"}}
      """,
  )
}

// Returns the save's path.
pub fn write_stranded(fallback: Str, minute: Int, artist: Str, came_from: Str) -> Text {
  path = "{fallback}/stranded-{save_id(minute)}"
  write_save(path, minute, artist, came_from)
  path
}

pub fn write_two_versions() {
  write_save("film/shot/v001", 1, "ann", "v000")
  write_save("film/shot/v002", 2, "bob", "v001")
}

pub fn record_in(folder: Str) -> Text {
  read_file("{folder}/.homeward.json") else panic("{folder} has no record")
}

pub fn change_record(folder: Str, from: Str, to: Str) {
  record = record_in(folder)
  expect record.contains(from)
  write_file("{folder}/.homeward.json", record.replace(from, to))
}

pub type Damage = changed | emptied | missing | unreadable | folder | link | misnamed_in_record

pub fn Damage.do_to(self, version: Str, name: Str) {
  path = "{version}/{name}"
  text = read_file(path) else panic("no {path}")
  if self is :missing | :folder | :link { scenarios.remove_file(path) }
  match self {
    :changed => write_file(path, text.upper_ascii())
    :emptied => write_file(path, "")
    :missing => {}
    :unreadable => on_machine(() => file_details.chmod(below_here(path), 0))
    :folder => write_file("{path}/inner", text)
    :link => on_machine(() => file_details.make_symlink("/here/work/shot.blend", below_here(path)))
    :misnamed_in_record => {
      record = record_in(version)
      write_file("{version}/.homeward.json", record.replace(name, "../{name}"))
    }
  }
}

pub fn copy_to_local(path: Str) {
  for name in ["shot.blend", "maps/oak.png", ".homeward.json"] {
    contents = read_file("{path}/{name}") else panic("the save has no {name}")
    write_file("{path.replace("usb/", "local/")}/{name}", contents)
  }
}

// Strands a save, and copies it into the project as an artist might, with no sync. Returns the path
// of its fallback copy.
pub fn carry_home_by_hand() -> Text {
  unplug("film")
  path = strand("one")
  plug_in("film")
  bundle_name = path.trim_prefix("usb/")
  on_machine(() => {
    bundle = io.Folder.open_to_read("usb/{bundle_name}")
    project = io.Folder.open_to_edit("film")
    project.make_folders("shot/v001/maps", durable: false)
    for name in ["shot.blend", "maps/oak.png", ".homeward.json"] {
      project.create_new("shot/v001/{name}", replacing: none).add(bundle.read(name))
    }
  })

  path
}

pub fn note_in(path: Str) -> Text { "{path}/sync-failed-{path.trim_prefix("usb/stranded-")}.txt" }

// What can keep a fallback copy there once its save is home.
pub type Hold = stray_file | stray_file_below | note | read_only_fallback

// Returns the file that holds the copy, if it's a file that does.
pub fn Hold.put_on(self, path: Str) -> Text? {
  file = match self {
    :stray_file => "{path}/.DS_Store"
    :stray_file_below => "{path}/maps/.DS_Store"
    :note => note_in(path)
    :read_only_fallback => {
      on_machine(() => file_details.chmod("usb", 0o555))
      return none
    }
  }

  write_file(file, "x")
  file
}

// How a save from the working folder gets to the project.
pub type Route = direct | returned | ahead_of_a_save | opened_again

// Saves the working folder, and returns the result of the run that adds its version.
pub fn Route.travel(self, options: Str = "") -> CommandResult {
  if self is :direct { return save_desk("ann", options) }

  unplug("film")
  path = stranded_path(save_desk("ann", options))
  if self is :opened_again {
    on_machine(() => io.remove_tree("desk"))
    expect open_as("ann").stdout == "opened shot in desk, from {path}\n"
    on_machine(() => io.remove_tree(below_here(path)))
  }

  plug_in("film")
  match self {
    :returned => homeward("return")
    :ahead_of_a_save => save_as("ann", "--from v9")
    else => save_desk("ann")
  }
}
