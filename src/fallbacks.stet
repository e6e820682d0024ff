// A fallback folder. Each stranded save is a bundle at its top, so several users and projects can
// share one.
import cli
import io
import uuid
import ./bundles
import ./messages { warn }
import ./records { Record }

const stranded_prefix = "stranded-"
const sweep_wait = 5s

// Clears out what killed runs have left, unless a run is writing there now. It's only housekeeping,
// so a folder that can't be opened or locked is passed over. It fails if a sync does.
pub fn sweep(path: Path) {
  folder = io.Folder.open_to_edit(path) catch _ { return }
  _lock = folder.lock(0s) catch _ { return }
  bundles.sweep(folder)
}

// Writers share the folder's lock, to keep a sweep off their drafts. Going ahead without it is safe
// (see `bundles.sweep`), and better than refusing a save.
pub fn hold_off_sweeps(folder: io.Folder) -> io.Lock? {
  folder.lock(sweep_wait, shared: true) catch _ { none }
}

spec fn is_opened(folder: io.Folder, path: Path) -> Bool {
  any io.Folder.open_to_edit(given) returned opened {
    identical(given, path) and identical(opened, folder)
  }
}

// Stores a save, durably, and returns its path. The folder is never created, since one that's
// missing is usually on a drive that isn't mounted, and the mount would later hide the save.
pub fn strand(path: Path, record: Record, open_source: fn(Str) -> io.File fails io.Error) -> Text {
  claim if succeeds { bundles.has_no_failed_sync() }

  // The save went into this folder, and the folder's own name is synced too.
  claim if succeeds {
    any io.sync_parent(synced) returned _ { identical(synced, path) }
  }

  claim before bundles.deposit(parent, _, deposited, _) {
    deposited == record and is_opened(parent, path)
  }

  sweep(path)
  folder = io.Folder.open_to_edit(path)
  _lock = hold_off_sweeps(folder)
  io.sync_parent(path)  // The artist may have made the folder only a moment ago.
  name = "{stranded_prefix}{record.id}"
  bundles.deposit(folder, name, record, open_source)
  folder.name_of(name)
}

// A save that's waiting in a fallback folder.
pub data Stranded { fallback: Path, name: Text, record: Record }

pub fn Stranded.path(self) -> Path { "{@fallback}/{@name}" }

// Opens the save, once its bytes are verified. Returns none if another run has taken it home.
pub fn Stranded.open(self) -> io.Folder? {
  folder = io.Folder.open_to_read(@fallback)
  if not folder.exists(@name) { return none }
  bundle = folder.subfolder(@name)
  bundles.verify(bundle, @record)
  bundle
}

// It has the save's id, so none of the save's own files can have this name.
fn Stranded.note_name(self) -> Text { "sync-failed-{@record.id}.txt" }

const note_text = """
  A sync of this save's version in the project failed or was cut short, so that version may not be
  on the disk, even if it reads back. Move it out of the project and delete this note, and the save
  comes home again.
  """

// Leaves a note in the fallback copy ahead of a sync of its version, since the system only tells of
// a failed sync once. If the note can't be finished, it's taken back.
pub fn Stranded.leave_note(self) {
  // The note is in this copy, and both it and its name are synced.
  claim if succeeds {
    any io.Folder.create_new(bundle, name, _, _, _) returned note {
      is_in_copy = any io.Folder.subfolder(folder, _) returned _ {
        is_opened(folder, @fallback) and bundles.is_subfolder(bundle, folder, @name)
      }

      is_synced = any io.File.sync(synced) returned _ { identical(synced, note) }
      name == @note_name() and is_in_copy and is_synced and bundles.has_synced(bundle, "")
    }
  }

  claim if succeeds { io.Folder.remove never called }

  bundle = io.Folder.open_to_edit(@fallback).subfolder(@name)
  note = bundle.create_new(@note_name(), replacing: none)
  {
    note.add("{note_text}\n")
    note.sync()
    bundle.sync()
  } catch e {
    @remove_note() catch cause { bundles.warn_of_leftover(cause) }
    fail e
  }
}

pub fn Stranded.remove_note(self) {
  claim before io.Folder.remove(_, name, _) { name == @note_name() }

  io.Folder.open_to_edit(@fallback).subfolder(@name).remove(@note_name())
}

pub data InDoubt { note: Text }

pub InDoubt is Shown {
  fn text(self) -> LogLine {
    "a sync of its version failed or was cut short, so see {@note}"
  }
}

pub fn Stranded.in_doubt(self) -> InDoubt { InDoubt { note: "{@path()}/{@note_name()}" } }

pub fn Stranded.fail_if_in_doubt(self) {
  if io.Folder.open_to_read(@fallback).exists("{@name}/{@note_name()}") { fail @in_doubt() }
}

// Removes the fallback copy, unless somebody has worked in it: it would be their only copy.
pub fn Stranded.remove(self) {
  claim before bundles.discard(folder, name, _) {
    name == @name
      and is_opened(folder, @fallback)
      and any bundles.verify(bundle, record) returned _ {
        bundles.is_subfolder(bundle, folder, name) and record == @record
      }
  }

  // It's read back once more after it has lost its name.
  claim before io.Folder.remove_tree {
    after io.Folder.rename_new returned _ { bundles.verify returned _ }
  }

  folder = io.Folder.open_to_edit(@fallback)
  bundle = folder.subfolder(@name)
  @fail_if_worked_in(bundle)

  // That check takes time, so it's made again once the copy is out of the artist's reach. The first
  // one keeps old edits from ever getting a scratch name, where a crash would leave them.
  _lock = hold_off_sweeps(folder)
  bundles.discard(folder, @name, () => @fail_if_worked_in(bundle))
}

fn Stranded.fail_if_worked_in(self, bundle: io.Folder) {
  bundles.verify(bundle, @record)
  @fail_if_stray_file_in(bundle)
}

// This only looks at names. It passes if another run has taken the copy home.
pub fn Stranded.fail_if_has_stray_file(self) {
  folder = io.Folder.open_to_read(@fallback)
  if folder.exists(@name) { @fail_if_stray_file_in(folder.subfolder(@name)) }
}

fn Stranded.fail_if_stray_file_in(self, bundle: io.Folder) {
  bundles.fail_if_stray_file_in(bundle, @record.files, records.file_name)
}

pub spec fn is_oldest_first(saves: [Stranded]) -> Bool {
  every later in 0..saves.size {
    every earlier in 0..later {
      saves[earlier].record.origin.stamp <= saves[later].record.origin.stamp
    }
  }
}

pub type Findings {
  pub saves: List<Stranded> = [],    // oldest first
  pub missing: List<Path> = [],      // the fallbacks that aren't there
  pub problems: List<LogLine> = [],  // what's there and couldn't be read
}

// Names each fallback that's missing, and whatever couldn't be read.
pub fn Findings.warn_of_unseen(self) {
  for path in @missing { warn("the fallback {path} is missing") }
  for problem in @problems { warn(problem) }
}

// Finds the stranded saves of every project. One folder or save that can't be read doesn't hide the
// others.
pub fn discover(fallback_folders: [cli.File]) -> Findings {
  claim is_oldest_first(result.saves)

  var findings = Findings {}
  for fallback in fallback_folders {
    findings.search(fallback.path()) catch e {
      if e.reason is :missing {
        findings.missing.push(fallback.path())
      } else {
        findings.problems.push("{e}")
      }
    }
  }

  findings.saves.sort_by(save => (save.record.origin.stamp, save.record.id))
  findings
}

fn Findings.search(edit self, fallback: Path) {
  folder = io.Folder.open_to_read(fallback)
  for name in folder.list_names() {
    if not is_stranded_name(name) { continue }
    record = records.read(folder.subfolder(name)) catch e {
      // Another run may have brought it home since the listing.
      if folder.exists(name) {
        @problems.push("{folder.name_of(name)} has no usable record: {e}")
      }

      continue
    }

    @saves.push(Stranded { fallback, name, record })
  }
}

pub fn is_stranded_name(name: Str) -> Bool {
  name.strip_prefix(stranded_prefix) is some(id) and uuid.parse(id) is not none
}
