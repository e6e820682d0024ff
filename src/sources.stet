// The artist's files that go into one save.
import cli
import file_details
import io
import ./locations
import ./records

// Each file, by its path in the save.
pub type Sources { paths: Map<Text, Path> }

pub data NameClash { name: Text }

pub NameClash is Shown {
  fn text(self) -> LogLine { "two of the files would both be saved as {@name}" }
}

// A companion below the scene's folder keeps its path from there, so that the scene's relative
// references still work. Any other goes beside the scene.
pub fn gather(scene: cli.File, companions: [cli.File]) -> Sources {
  scene_path = locations.absolute(scene.text())
  (scene_folder, scene_name) = locations.split(scene_path)
  var sources = Sources { paths: Map() }
  sources.add(scene_name, scene.path())
  for companion in companions {
    path = locations.absolute(companion.text())
    sources.add(path.strip_prefix(scene_folder) else locations.split(path).1, companion.path())
  }

  sources
}

fn Sources.add(edit self, name: Str, path: Path) {
  if @paths.get(name) is some(earlier) {
    if io.is_same_file(earlier, path) { return }
    fail NameClash { name }
  }

  if name == records.file_name { fail NameClash { name } }
  @paths[name] = path
}

pub fn Sources.open(self, name: Str) -> io.File {
  file_details.open_regular_file(@paths.get(name) else panic("the name is one of the sources"))
}

pub fn Sources.digests(self) -> records.Digests {
  var digests = Map<Text, Text>()
  for name, _ in @paths { digests[name] = records.digest(@open(name)) }
  digests
}
