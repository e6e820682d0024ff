// A working folder: a copy of a save, with a hidden memo of what was opened.
import cli
import io
import json { Json }
import ./bundles
import ./fallbacks
import ./locations
import ./messages { warn }
import ./records { Digests, SceneName }
import ./versions { Version }

pub const memo_name = ".homeward-opened.json"

pub data Memo {
  project_paths: List<Text>,  // the paths that the project was known by
  scene: SceneName,
  came_from: Version,
}

pub Memo is Json { is_saved = true }

// Makes a working folder, which appears whole or not at all. It replaces nothing. If it succeeds,
// the folder is durable.
pub fn create(
  folder: cli.File,
  memo: Memo,
  files: Digests,
  open_source: fn(Str) -> io.File fails io.Error,
) {
  path = locations.absolute(folder.text())
  (_, name) = locations.split(path)
  parent = open_parent(folder)
  _lock = fallbacks.hold_off_sweeps(parent)  // It may be a fallback, as a home folder often is.
  bundles.publish(parent, name, draft => {
    bundles.write_synced(draft, files, memo_name, "{json.pretty(json.encode(memo))}\n", open_source)
    bundles.verify_files(draft, files)
  })

  parent.sync() catch e {
    take_back(folder, name, files) catch cause { warn("couldn't take back {folder}: {cause}") }
    fail e
  }
}

fn open_parent(folder: cli.File) -> io.Folder {
  io.Folder.open_to_edit("{folder.setting().parent_folder()}")
}

// Removes a folder whose name couldn't be synced, unless the artist has already worked in it.
fn take_back(folder: cli.File, name: Str, files: Digests) {
  // The handle that failed a sync fails every later one, and no later run clears up here.
  parent = open_parent(folder)
  made = parent.subfolder(name)
  bundles.discard(parent, name, () => {
    bundles.verify_files(made, files)
    bundles.fail_if_stray_file_in(made, files, memo_name)
  })
}
