import uuid
import ./ordering { Stamp }

fn version(name: Str) -> Version { versions.parse(name) else panic("not a version") }

fn save(artist: Str, stamp: Stamp, came_from: Str) -> Origin {
  Origin { artist, stamp, came_from: version(came_from) }
}

fn saved(name: Str, artist: Str, stamp: Stamp) -> Stored {
  record = Record {
    id: uuid.nil,
    project: "/film",
    scene: "shot",
    origin: save(artist, stamp, "v0"),
    saved_at: Moment.epoch(),
    files: Map.of_pairs([("shot.blend", "a digest")]),
  }

  Stored { name, version: version(name), made: :by_save(record) }
}

test "a new scene begins at v001" {
  expect place_by_records([], save("ann", 5, "v0")) == version("v1")
}

test "a save from the latest version is the next one, whatever order the versions are in" {
  stored = [saved("v10", "bob", 9), saved("v2", "bob", 1), saved("v10-side1", "cy", 9)]
  expect place_by_records(stored, save("ann", 5, "v10")) == version("v11")
}

test "a save follows the artist's own earlier saves, even at a tie" {
  stored = [saved("v1", "bob", 1), saved("v2", "ann", each(4, 5))]
  expect place_by_records(stored, save("ann", 5, "v1")) == version("v3")
}

test "a save goes to the side of a colleague's version, whatever their clock said" {
  stored = [saved("v1", "ann", 1), saved("v2", "bob", each(0, 5, Int.max_value()))]
  expect place_by_records(stored, save("ann", 5, "v1")) == version("v1-side1")
  expect place_by_records(stored, save("ann", 5, "v0")) == version("v0-side1")
}

test "a colleague's version counts even if the artist has saved on top of it" {
  stored = [saved("v1", "ann", 1), saved("v2", "bob", 2), saved("v3", "ann", 3)]
  expect place_by_records(stored, save("ann", 5, "v1")) == version("v1-side1")
}

test "a version with no record counts as a colleague's" {
  stored = [
    saved("v1", "ann", 1),
    Stored { name: "v2", version: version("v2"), made: :by_hand(none) },
  ]
  expect place_by_records(stored, save("ann", 5, "v1")) == version("v1-side1")
}

test "a save goes to the side of the artist's own newer work" {
  stored = [saved("v1", "ann", 1), saved("v2", "ann", 6)]
  expect place_by_records(stored, save("ann", 5, "v1")) == version("v1-side1")
}

test "a save from a side version stays at the side" {
  stored = [saved("v1", "ann", 1), saved("v1-side3", "ann", 2)]
  expect place_by_records(stored, save("ann", 5, "v1-side3")) == version("v1-side4")
}

test "a save from a version that the project never reached goes to the side" {
  expect place_by_records([saved("v1", "ann", 1)], save("ann", 5, "v7")) == version("v7-side1")
}

test "the largest number has no successor" {
  last = "v{Int.max_value()}"
  expect place_by_records([saved(last, "ann", 1)], save("ann", 5, last)) fails NoNumberLeft {}
}
