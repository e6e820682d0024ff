// A working folder: a copy of a save, with a hidden memo of what was opened.
import cli
import io
import json { Json }
import ./bundles
import ./fallbacks
import ./locations
import ./records { Digests, SceneName }
import ./versions { Version }

pub const memo_name = ".homeward-opened.json"

pub data Memo {
  project_paths: List<Text>,  // the paths that the project was known by
  scene: SceneName,
  came_from: Version,
}

pub Memo is Json { is_saved = true }

// Makes a working folder, which appears whole or not at all. It replaces nothing. If it succeeds,
// the folder is durable.
pub fn create(
  folder: cli.File,
  memo: Memo,
  files: Digests,
  open_source: fn(Str) -> io.File fails io.Error,
) {
  path = locations.absolute(folder.text())
  parent = io.Folder.open_to_edit("{folder.setting().parent_folder()}")
  _lock = fallbacks.hold_off_sweeps(parent)  // It may be a fallback, as a home folder often is.
  bundles.publish(parent, locations.split(path).1, draft => {
    bundles.write_synced(draft, files, memo_name, "{json.pretty(json.encode(memo))}\n", open_source)
    bundles.verify_files(draft, files)
  })
}
