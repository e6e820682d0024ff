// A fallback folder. Each stranded save is a bundle at its top, so several users and projects can
// share one.
import io
import ./bundles
import ./records { Record }

const stranded_prefix = "stranded-"

// Stores a save, durably, and returns its path. The folder is never created, since one that's
// missing is usually on a drive that isn't mounted, and the mount would later hide the save.
pub fn strand(path: Path, record: Record, open_source: fn(Str) -> io.File fails io.Error) -> Text {
  folder = io.Folder.open_to_edit(path)
  io.sync_parent(path)  // The artist may have made the folder only a moment ago.
  name = "{stranded_prefix}{record.id}"
  bundles.deposit(folder, name, record, open_source)
  folder.name_of(name)
}
