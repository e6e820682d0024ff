fn save(artist: Str, stamp: Stamp, came_from: Str) -> Origin {
  Origin { artist, stamp, came_from: versions.parse(came_from) else panic("not a version") }
}

test "a stamp follows the artist's own saves, and ignores a colleague's clock" {
  earlier = [save("ann", 70, "v0"), save("bob", 900, "v0"), save("ann", 50, "v0")]
  expect stamp_after(earlier, "ann", 100) == 100
  expect stamp_after(earlier, "ann", each(0, 50, 70)) == 71
}

fn own(name: Str, stamp: Stamp, came_from: Str) -> OwnSave {
  OwnSave { origin: save("ann", stamp, came_from), version: versions.parse(name) }
}

test "the newest save is the one stamped last, and at a tie the stranded one" {
  now = each(0, 5, 9)
  expect find_newest_in_scene([], now) is none
  expect find_newest_in_scene([own("v2", 5, "v1"), own("stranded", each(5, 6), "v1")], now) == 1
  expect find_newest_in_scene([own("v2", 5, "v1"), own("stranded", 4, "v1")], now) == 0
  expect find_newest_in_scene([own("v1-side1", 7, "v1"), own("v2", 5, "v1")], now) == 0
}

test "a version is older than work that came after it, though its clock was ahead" {
  saves = [own("v1", Int.max_value(), "v0"), own("stranded", 4, each("v1", "v2"))]
  expect find_newest_in_scene(saves, 9) == 1
}

test "a save from a version that the project hadn't reached doesn't count as later" {
  expect find_newest_in_scene([own("v2", 5, "v1"), own("stranded", 4, each("v2", "v7"))], 9) == 0
}

test "the last save from a version is the one stamped last, though an older one came home later" {
  expect find_newest_sibling([], 9) is none
  expect find_newest_sibling([own(each("v2", "v1-side1"), 5, "v1"), own("v1-side2", 4, "v1")], 9)
    == 0
  expect find_newest_sibling([own("v2", 5, "v1"), own("stranded", 4, "v1")], 9) == 0
  expect find_newest_sibling([own("v2", 5, "v1"), own("v3", 6, "v1")], each(0, 9)) == 1
}

test "at a tie, the last save is the one that arrives later" {
  saves = [own(each("v2", "v1-side1"), 5, "v1"), own(each("v1-side2", "stranded"), 5, "v1")]
  expect find_newest_sibling(saves, 9) == 1 and find_newest_sibling(saves.reversed(), 9) == 0
}

test "a version from a clock that was ahead doesn't stay the last save" {
  ahead = each(10, Int.max_value())
  expect find_newest_sibling([own("v1-side1", ahead, "v1"), own("v1-side2", 4, "v1")], 9) == 1
  expect find_newest_sibling(
    [own(each("v2", "v1-side1"), ahead, "v1"), own("stranded", 4, "v1")],
    9,
  ) == 1
}

test "a version from a clock that was ahead is the last save until another follows it" {
  expect find_newest_sibling([own("v1-side1", 4, "v1"), own(each("v2", "v1-side2"), 10, "v1")], 9)
    == 1
}
