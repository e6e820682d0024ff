// A bundle is a folder that holds one whole save: its files and its record. It's written under a
// hidden name, synced and checked, and then renamed, so it appears whole or not at all.
import io
import uuid
import ./messages { warn }
import ./records { Digests, Record }

// A file whose bytes aren't those that the record describes.
pub data Mismatch { path: Text }

pub Mismatch is Shown {
  fn text(self) -> LogLine { "{@path}: the bytes aren't those that were saved" }
}

// A folder with this prefix is being written or removed, and never counts as a save.
pub const scratch_prefix = ".homeward-tmp-"

fn new_scratch_name() -> Text {
  claim is_scratch(result)

  "{scratch_prefix}{uuid.v4(Random.bytes(16))}"
}

pub spec fn is_scratch(name: Str) -> Bool { name.starts_with(".homeward-tmp-") }

spec fn has_read_digest(folder: io.Folder, name: Str, expected: Str) -> Bool {
  any io.Folder.open(parent, path) returned file {
    identical(parent, folder) and path == name and any records.digest(hashed) returned digest {
      identical(hashed, file) and digest == expected
    }
  }
}

// Reads a bundle, and fails unless it has this record and all the bytes that it describes.
pub fn verify(bundle: io.Folder, record: Record) {
  claim if succeeds {
    any records.read(folder) returned found { identical(folder, bundle) and found == record }
  }

  claim if succeeds {
    every name, expected in record.files { has_read_digest(bundle, name, expected) }
  }

  if records.read(bundle) != record { fail Mismatch { path: bundle.name_of(records.file_name) } }
  verify_files(bundle, record.files)
}

// Fails unless the folder has each of these files. It may have others.
pub fn verify_files(folder: io.Folder, files: Digests) {
  claim if succeeds {
    every name, expected in files { has_read_digest(folder, name, expected) }
  }

  for name, expected in files {
    if records.digest(folder.open(name)) != expected {
      fail Mismatch { path: folder.name_of(name) }
    }
  }
}

pub data UnsavedFile { path: Text }

pub UnsavedFile is Shown {
  fn text(self) -> LogLine { "{@path}: not part of the save" }
}

pub fn fail_if_stray_file_in(folder: io.Folder, files: Digests, label_name: Str) {
  for entry in folder.walk(enter: _ => true) {
    is_recorded = entry.name == label_name or files.has(entry.name)
    if entry.stat.kind != :folder and not is_recorded {
      fail UnsavedFile { path: folder.name_of(entry.name) }
    }
  }
}

pub fn is_lasting(failure: io.Error) -> Bool {
  failure.reason is :missing | :denied | :not_folder | :is_folder | :not_file | :link
}

// Returns true if a failure to verify a file says that it isn't as it was saved. It may be changing
// right now, or the record may name one that can't exist.
pub fn counts_as_edit(failure: io.Error) -> Bool {
  is_lasting(failure) or failure.reason is :changed | :invalid
}

// `make_folders` and `sync_parent` sync a folder's name.
pub spec fn has_no_failed_sync() -> Bool {
  io.File.sync never failed
    and io.Folder.sync never failed
    and io.sync_parent never failed
    and io.Folder.make_folders never failed
}

// Makes the bundle `name` in `parent`, from the files that `open_source` opens. It replaces
// nothing. If it succeeds, the bundle is durable. If it fails, it takes back what it can.
pub fn deposit(
  parent: io.Folder,
  name: Str,
  record: Record,
  open_source: fn(Str) -> io.File fails io.Error,
) {
  claim if succeeds { io.File.sync never failed and io.Folder.sync never failed }

  // It has a synced file for each one in the record and for the record itself, and they read back.
  claim if succeeds { io.File.sync.calls.size == record.files.size + 1 }
  claim if succeeds {
    any verify(_, checked) returned _ { checked == record }
  }

  // It got its name, and a sync came after that.
  claim if succeeds {
    any io.Folder.rename_new(to: given) returned _ { given == name }
  }

  claim if succeeds { are_renames_synced(parent) }

  // No folder is renamed before that check, so an unfinished draft never gets the name.
  claim before io.Folder.rename_new { verify returned _ }

  // What gets the name is the very draft that was written, synced and read back.
  claim before io.Folder.rename_new(folder, from, _, _, _) {
    is_taking_back = from == name and io.Folder.rename_new(to: name) returned _
    identical(folder, parent) and (is_taking_back or is_finished_draft(parent, from, record))
  }

  // It only takes back a bundle that it has just named itself, and then it fails.
  claim if succeeds { io.Folder.rename_new.calls.size == 1 }
  claim before discard(folder, taken_back, _) {
    identical(folder, parent) and taken_back == name and io.Folder.rename_new(to: name) returned _
  }

  publish(parent, name, draft => {
    write_synced(draft, record.files, records.file_name, record.encode(), open_source)
    verify(draft, record)
  })

  // A sync is never tried again, since a second one can succeed though the data was dropped.
  parent.sync() catch e {
    discard(parent, name, () => {}) catch cause { warn_of_leftover(cause) }
    fail e
  }
}

// Has `fill` write and sync a hidden draft in `parent`, and then gives that the name. It's left
// to the caller to sync `parent`.
pub fn publish<E>(parent: io.Folder, name: Str, fill: fn(io.Folder) fails E | io.Error) {
  scratch = new_scratch_name()
  {
    parent.make_folders(scratch, durable: false)
    fill(parent.subfolder(scratch))
    parent.rename_new(scratch, name, durable: false)
  } catch e {
    parent.remove_tree(scratch, durable: false) catch cause { warn_of_leftover(cause) }
    fail e
  }
}

spec fn is_finished_draft(parent: io.Folder, name: Str, record: Record) -> Bool {
  any io.Folder.subfolder(folder, path) returned draft {
    is_written = any write_synced(target, written, label_name, _, _) returned _ {
      identical(target, draft) and written == record.files and label_name == records.file_name
    }

    is_verified = any verify(target, checked) returned _ {
      identical(target, draft) and checked == record
    }

    identical(folder, parent) and path == name and is_written and is_verified
  }
}

spec fn has_synced_file(file: io.File) -> Bool {
  any io.File.sync(synced) returned _ { identical(synced, file) }
}

spec fn has_made_synced_file(folder: io.Folder, name: Str) -> Bool {
  any io.Folder.create_new(parent, path, _, _, _) returned file {
    identical(parent, folder) and path == name and has_synced_file(file)
  }
}

// Writes the files, and beside them a label that says what they are, such as a record.
pub fn write_synced(
  draft: io.Folder,
  files: Digests,
  label_name: Str,
  label: Str,
  open_source: fn(Str) -> io.File fails io.Error,
) {
  // Each file is synced, and nothing is written to it after that.
  claim if succeeds { has_made_synced_file(draft, label_name) }
  claim if succeeds {
    every name, _ in files { has_made_synced_file(draft, name) }
  }

  claim if succeeds {
    after io.File.add(file, _) returned _ { has_synced_file(file) }
  }

  // Each folder is synced, once all the files have their names.
  claim if succeeds { has_synced(draft, "") }
  claim if succeeds {
    every folder in folders_of(files) { has_synced(draft, folder) }
  }

  claim before io.Folder.create_new { io.Folder.sync never called }

  folders = folders_of(files)
  for folder in folders { draft.make_folders(folder, durable: false) }
  for name, _ in files {
    target = draft.create_new(name, replacing: none)
    open_source(name).read_with(chunk => target.add(chunk))
    target.sync()
  }

  label_file = draft.create_new(label_name, replacing: none)
  label_file.add(label)
  label_file.sync()

  for folder in folders {
    invariant every each in folders { _rest.has(each) or has_synced(draft, each) }

    draft.sync(folder)
  }

  draft.sync()
}

pub spec fn is_subfolder(folder: io.Folder, parent: io.Folder, name: Str) -> Bool {
  any io.Folder.subfolder(above, path) returned opened {
    identical(above, parent) and path == name and identical(opened, folder)
  }
}

// An empty `path` is the folder itself.
pub spec fn has_synced(folder: io.Folder, path: Str) -> Bool {
  any io.Folder.sync(parent, synced) returned _ { identical(parent, folder) and synced == path }
}

// Syncs a bundle that this run may not have written.
pub fn sync(bundle: io.Folder, record: Record) {
  claim if succeeds {
    has_synced(bundle, records.file_name) and has_synced(bundle, "")
  }

  claim if succeeds {
    every name, _ in record.files { has_synced(bundle, name) }
  }

  claim if succeeds {
    every folder in folders_of(record.files) { has_synced(bundle, folder) }
  }

  for name, _ in record.files { bundle.sync(name) }
  bundle.sync(records.file_name)
  for folder in folders_of(record.files) { bundle.sync(folder) }
  bundle.sync()
}

// Returns every folder below the top that leads to one of the files.
fn folders_of(files: Digests) -> Set<Text> {
  claim every name, _ in files {
    every at in 0..name.size {
      if name[at] == '/' { result.has(name[..at]) }
    }
  }

  var folders = Set<Text>()
  for name, _ in files {
    for at, byte in name.bytes {
      if byte == '/' { folders.add(name[..at]) }
    }
  }

  folders
}

spec fn are_renames_synced(parent: io.Folder) -> Bool {
  after io.Folder.rename_new returned _ { has_synced(parent, "") }
}

// Removes a bundle. It loses its name first, durably, so that a crash can't leave half of it there.
// `last_check` runs once nobody can reach the bundle by that name, which it gets back on a failure.
pub fn discard<E>(parent: io.Folder, name: Str, last_check: fn() fails E) {
  claim before io.Folder.rename_new(_, from, to, _, _) {
    is_giving_back = to == name and io.Folder.rename_new(to: from) returned _
    is_giving_back or (from == name and is_scratch(to))
  }

  // A name that's given back is synced, or after a power cut a sweep could delete the bundle.
  claim before io.Folder.rename_new(_, _, to, durable, _) { durable or is_scratch(to) }

  claim before io.Folder.remove_tree(_, removed, _) {
    is_scratch(removed) and io.Folder.rename_new returned _ and are_renames_synced(parent)
  }

  scratch = new_scratch_name()
  parent.rename_new(name, scratch, durable: false)
  last_check() catch e {
    parent.rename_new(scratch, name)
    fail e
  }

  parent.sync()
  parent.remove_tree(scratch)
}

// Frees the space that killed runs left taken. Hold a lock that keeps other writers out. Should one
// get past it, its draft loses its name before any file, so it fails and can't publish a part.
// It only fails if a sync does, since the folder's next sync can't be trusted then.
pub fn sweep(parent: io.Folder) {
  claim fails == (io.Folder.sync failed)
  claim before io.Folder.rename_new(_, from, to, _, _) { is_scratch(from) and is_scratch(to) }
  claim before io.Folder.remove_tree { are_renames_synced(parent) }

  names = parent.list_names() catch e { return warn_of_leftover(e) }
  for name in names {
    if not name.starts_with(scratch_prefix) { continue }
    scratch = new_scratch_name()
    parent.rename_new(name, scratch, durable: false) catch e {
      warn_unless_denied(e)
      continue
    }

    // A run that was killed in `discard` may have left a bundle's old name on the disk.
    parent.sync()
    parent.remove_tree(scratch, durable: false) catch e { warn_unless_denied(e) }
  }
}

// Another user's leftover is theirs to clear.
fn warn_unless_denied(cause: io.Error) {
  if cause.reason is not :denied { warn_of_leftover(cause) }
}

pub fn warn_of_leftover(cause: io.Error) { warn("couldn't clean up: {cause}") }
