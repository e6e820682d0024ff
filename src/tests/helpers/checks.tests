// Reads what a command printed, and what it left on the disk.
import io
import server/scenarios { CommandResult, read_file }
import /src/records
import ./studio { below_here, homeward, on_machine, save_if_changed }

pub fn printed(line: Str) -> CommandResult { CommandResult { stdout: "{line}\n" } }

// Returns the version or the path that a save ends by telling.
pub fn saved_as(result: CommandResult) -> Text {
  expect result.exit_code == 0
  result.stdout.trim().cut_last(' ').1 else panic("{result.stdout}")
}

// Returns the folder that a save says it fell back to.
pub fn stranded_path(result: CommandResult) -> Text {
  expect result.exit_code == 0
  path = result.stdout.strip_prefix("saved shot in a fallback: ") else panic("{result.stdout}")
  path.trim()
}

// Returns true if one line of standard error has both the save's name and the word.
pub fn warns_of(result: CommandResult, save_name: Str, word: Str) -> Bool {
  result.stderr.lines().any(line => line.contains(save_name) and line.contains(word))
}

// Returns the names in a folder that aren't hidden.
pub fn names_in(folder: Path) -> List<Text> {
  on_machine(() => io.list_names(folder)).filter(name => not name.starts_with("."))
}

pub fn names_here() -> List<Text> { on_machine(() => io.list_names(".")) }

pub fn has_version(name: Str) -> Bool { names_in("film/shot").has(name) }

// Returns the files below a folder, but not the program's hidden ones.
pub fn files_below(folder: Str) -> List<Text> {
  on_machine(() => io.walk(below_here(folder), _ => true))
    .filter(entry => entry.stat.kind == :file and not entry.name.contains(".homeward"))
    .map(entry => entry.name)
}

// Returns the text of every file below a folder, hidden ones too.
pub fn contents_of(folder: Str) -> Map<Text, Text> {
  files = on_machine(() => io.walk(below_here(folder), _ => true))
    .filter(entry => entry.stat.kind == :file)

  Map.of(
    files,
    entry => (entry.name, read_file("{folder}/{entry.name}") else panic("{entry.name}")),
  )
}

// Returns all that's in a folder but the program's own file, which has to be there.
fn contents_besides(own_file: Str, folder: Str) -> Map<Text, Text> {
  var contents = contents_of(folder)
  expect contents.swap_remove(own_file) is not none
  contents
}

pub fn saved_in(folder: Str) -> Map<Text, Text> { contents_besides(".homeward.json", folder) }

pub fn opened_in(folder: Str) -> Map<Text, Text> {
  contents_besides(".homeward-opened.json", folder)
}

pub fn came_from(folder: Str) -> Text {
  record = on_machine(() => records.read(io.Folder.open_to_read(below_here(folder))) catch e {
    panic("{e}")
  })

  "{record.origin.came_from}"
}

pub fn work_of(text: Str) -> Map<Text, Text> {
  Map.of_pairs([("shot.blend", "scene {text}"), ("maps/oak.png", "map {text}")])
}

pub fn holds_work(folder: Str, text: Str) -> Bool {
  read_file("{folder}/shot.blend") == "scene {text}"
    and read_file("{folder}/maps/oak.png") == "map {text}"
}

fn work_in(folder: Str) -> Text {
  scene = read_file("{folder}/shot.blend") else panic("{folder} has no scene")
  text = scene.trim_prefix("scene ")
  expect holds_work(folder, text)
  text
}

// Returns the work in each of a folder's saves, by the save's name.
pub fn work_by_name(folder: Str) -> Map<Text, Text> {
  path = below_here(folder)
  if not on_machine(() => io.exists(path)) { return Map() }
  Map.of(names_in(path), name => (name, work_in("{folder}/{name}")))
}

// Returns the work in each version, in the order of their names. Each has to be whole.
pub fn work_at_home() -> List<Text> {
  names_in("film/shot").map(name => work_in("film/shot/{name}"))
}

pub fn work_in_fallbacks() -> List<Text> {
  names_in("usb").map(name => work_in("usb/{name}"))
    + names_in("local").map(name => work_in("local/{name}"))
}

pub fn lists_in_order(paths: [Text]) -> Bool {
  lines = homeward("status").stdout.lines().map(line => copy line)
  lines.size == paths.size and every i in 0..paths.size { lines[i].contains(paths[i]) }
}

pub fn expect_home(first: Str, second: Str) {
  expect holds_work("film/shot/{first}", "two") and holds_work("film/shot/{second}", "three")
  expect names_in("usb").is_empty() and names_in("local").is_empty()
}

pub fn expect_next_versions() {
  expect names_in("film/shot") == ["v001", "v002", "v003"]
  expect_home("v002", "v003")
}

// Checks that `open` says why it fails, and leaves nothing, not even a draft.
pub fn expect_not_opened(arguments: Str, reason: Str) {
  (names, contents) = (names_here(), contents_of("."))
  result = homeward("open {arguments}")
  expect result.exit_code == 1 and result.stdout == "" and result.stderr.contains(reason)
  expect names_here() == names and contents_of(".") == contents
}

// Checks that ann is told just that her work is already there, and that no file comes or goes.
pub fn expect_already(place: Str, options: Str = "--from v1", stderr: Str = "") {
  contents = contents_of(".")
  expect save_if_changed("ann", options)
    == CommandResult { stdout: "shot is already saved {place}\n", stderr }
  expect contents_of(".") == contents
}
