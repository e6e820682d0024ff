// Works with paths as text, since a folder has to be named even while it's missing.
import cli
import file_details
import io
import system

const max_links = 40  // This is Linux's limit.

// Returns the absolute form of a path, with no `.`, `..` or spare slashes. It only follows a link
// that comes before a `..`, which leads to the folder above the link's target.
pub fn absolute(path: Str) -> Text {
  full = if path.starts_with("/") { copy path } else { "{current_directory()}/{path}" }
  normalize(full, link => link_target(link))
}

// The shell still knows the path of one that's gone, as when it was in the project.
fn current_directory() -> Text {
  io.real_path(".") catch e {
    last_known = Env.get("PWD") else fail e
    if not last_known.starts_with("/") { fail e }
    "{last_known}"
  }
}

// A path that can't be looked at mustn't stop a save, so it counts as no link.
fn link_target(path: Str) -> Text? {
  target = file_details.link_target(system.any_path(path)) catch _ { return none }
  system.decode_file_name(target)
}

fn normalize(path: Str, target_of: fn(Str) -> Text?) -> Text {
  var names = List<Text>(), to_come = last_first(path), links = 0
  while to_come.pop() is some(name) {
    match name {
      "" | "." => {}
      ".." => {
        target = target_of("/{names.join("/")}")
        _ = names.pop()
        if target is some(elsewhere) and links < max_links {
          links += 1
          if elsewhere.starts_with("/") { names.clear() }
          to_come.append(last_first("{elsewhere}/.."))
        }
      }
      else => names.push(name)
    }
  }

  "/{names.join("/")}"
}

fn last_first(path: Str) -> List<Text> { path.split('/').map(name => copy name).reversed() }

// Splits an absolute path into its folder, which keeps its slash, and its last name.
pub fn split(path: Str) -> (Str, Str) {
  start = (path.find_last('/') else panic("an absolute path has a slash")) + 1
  (path[..start], path[start..])
}

// Where a file is, or a link to it.
pub data Location { path: Path, folder: Path, absolute_path: Text }

// Where a scene's file itself is, and where its link is, if it's named by one.
pub data SceneFile { real: Location, link: Location? = none }

pub fn SceneFile.as_named(self) -> read Location { @link else @real }

pub fn locate(file: cli.File) -> SceneFile {
  as_named = Location {
    path: file.path(),
    folder: "{file.setting().parent_folder()}",
    absolute_path: absolute(file.text()),
  }

  if io.stat_no_follow(file.path())?.kind != :link { return SceneFile { real: as_named } }
  real = io.real_path(file.path())
  folder = system.any_path(split(real).0)
  SceneFile {
    real: Location { path: system.any_path(real), folder, absolute_path: real },
    link: as_named,
  }
}

// Returns the path down to `folder` from the one that the scene's file is in, or else from its
// link's.
pub fn SceneFile.way_to(self, folder: Str) -> Text? {
  if way_down(split(@real.absolute_path).0, folder) is some(way) { return way }
  link = try @link
  way_down(split(link.absolute_path).0, folder)
}

// Returns the path from `top` down to `folder`, such as "" or "maps/", whichever links each is
// named by. Both are absolute, and end with a slash.
fn way_down(top: Str, folder: Str) -> Text? {
  if folder.strip_prefix(top) is some(way) { return way }

  // The way may go on through a link that leads out again, so as little is resolved as will do.
  real_top = try resolve(top)
  for at, byte in folder.bytes {
    if byte != '/' { continue }
    above = resolve(folder[..=at]) else continue
    if "{above}{folder[at + 1..]}".strip_prefix(real_top) is some(way) { return way }
  }

  none
}

fn resolve(folder: Str) -> Text? {
  real = io.real_path(system.any_path(folder)) catch e {
    if e.reason is :missing | :denied { return none }
    fail e
  }

  "{real.trim_suffix("/")}/"
}

expect normalize("/studio//film/./shots/../", _ => none) == "/studio/film"
expect normalize("/../..", _ => none) == "/"
expect normalize("/studio/loop/../film", _ => "loop") == "/studio/film"
expect split("/studio/film") == ("/studio/", "film")
expect split("/film") == ("/", "film")
