// Works with paths as text, since a folder has to be named even while it's missing.
import io

// Returns the absolute form of a path, with no `.`, `..` or spare slashes. It follows no links.
pub fn absolute(path: Str) -> Text {
  if path.starts_with("/") { normalize(path) } else { normalize("{io.real_path(".")}/{path}") }
}

fn normalize(path: Str) -> Text {
  var names = List<Str>()
  for name in path.split('/') {
    match name {
      "" | "." => {}
      ".." => _ = names.pop()
      else => names.push(name)
    }
  }

  "/{names.join("/")}"
}

// Splits an absolute path into its folder, which keeps its slash, and its last name.
pub fn split(path: Str) -> (Str, Str) {
  start = (path.find_last('/') else panic("an absolute path has a slash")) + 1
  (path[..start], path[start..])
}

expect normalize("/studio//film/./shots/../") == "/studio/film"
expect normalize("/../..") == "/"
expect split("/studio/film") == ("/studio/", "film")
expect split("/film") == ("/", "film")
