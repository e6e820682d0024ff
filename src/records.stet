// The record that's kept beside a save's files. It's the same in a fallback folder and at home.
import codec
import io
import json { Json }
import sha256
import uuid { Uuid }
import ./ordering { Origin }

pub const file_name = ".homeward.json"

// A scene's name is a folder's name in the project. Those that begin with a dot are the program's.
pub type SceneName = Text where is_scene_name(it), "must be one name that doesn't begin with a dot"

const max_name_bytes = 255  // This is Linux's limit.

fn is_scene_name(name: Str) -> Bool {
  1 <= name.size <= max_name_bytes and not name.starts_with(".") and not name.has('/')
}

// The SHA-256 of each of a save's files, by its path in the save.
pub type Digests = Map<Text, Text> where it.size > 0

pub data Record {
  id: Uuid,
  project: Text,  // the absolute path of the project folder
  scene: SceneName,
  origin: Origin,

  // When the command began, or its files were last edited if that was later. The origin's stamp
  // puts one artist's saves in order. This says whether two of them overlapped, and whether the
  // version that a save came from has been replaced, so it can send a save to the side.
  saved_at: Moment,

  files: Digests,

  // The files that were opened from the version that it came from, if a working folder named that.
  opened_files: Digests? = none,
}

pub Record is Json { is_saved = true }

pub fn Record.encode(self) -> Text { "{json.pretty(json.encode(self))}\n" }

// Fails with a `json.Error` if the record is there but damaged.
pub fn read(save: io.Folder) -> Record { json.decode_saved<Record>(save.read(file_name)) }

pub fn digest(file: io.File) -> Text {
  // A file that's edited while it's read has no digest.
  claim if succeeds {
    any io.File.fail_if_changed(watched, _) returned _ { identical(watched, file) }
  }

  var hash = sha256.Sha256.new()
  file.fail_if_changed(() => file.read_with(chunk => hash.add(chunk)))
  codec.hex(hash.digest())
}
