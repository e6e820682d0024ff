// The folders that keep saves. One may be inside a companion folder, and if each new save took in
// the earlier ones, it would be twice the size of the last.
import cli
import io
import ./bundles
import ./fallbacks
import ./locations
import ./records
import ./versions

// The paths have their links resolved. A folder that's away isn't inside any companion.
pub type Stores { project: Text?, scene: Text, fallbacks: List<Text> }

pub fn find(project: cli.File, scene: Str, fallback_folders: [cli.File]) -> Stores {
  Stores {
    project: resolve(project),
    scene,
    fallbacks: fallback_folders.filter_map(folder => resolve(folder)),
  }
}

fn resolve(folder: cli.File) -> Text? {
  io.real_path(folder.path()) catch _ { none }
}

// Returns true if the folder `below` a companion is an earlier save, or a draft of one.
pub fn Stores.has_save_at(self, companion: Path, below: Str) -> Bool {
  top = io.real_path(companion)
  (parent, name) = locations.split("{top}/{below}")
  is_in_fallback = @fallbacks.any(fallback => parent == "{fallback}/")
  is_in_scene = @is_scene_folder(parent, top)
  if name.starts_with(bundles.scratch_prefix) { return is_in_fallback or is_in_scene }
  if fallbacks.is_stranded_name(name) { return is_in_fallback }

  is_in_scene
    and versions.parse(name) is not none
    and io.Folder.open_to_read(companion).exists("{below}/{records.file_name}")
}

// Returns true if a new folder would be inside a save, or pass for one. `path` has no links.
pub fn Stores.would_be_in_save(self, path: Str) -> Bool {
  is_in_fallback = @fallbacks.any(fallback => {
    path.strip_prefix("{fallback}/") is some(below) and fallbacks.is_stranded_name(below.cut('/').0)
  })

  project = @project else return is_in_fallback
  is_in_fallback
    or (path.strip_prefix("{project}/") is some(below)
      and below.split('/').get(1) is some(name)
      and versions.parse(name) is not none)
}

// Another scene's versions are only left out of a companion that holds the whole project. An artist
// who names that scene's folder wants them.
fn Stores.is_scene_folder(self, folder: Str, companion: Str) -> Bool {
  project = @project else return false
  (parent, name) = locations.split(folder.trim_suffix("/"))
  parent == "{project}/" and (name == @scene or parent.starts_with("{companion}/"))
}
