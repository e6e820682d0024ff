import system { FakeDisk }
import ./ordering { Origin }
import ./versions

fn disk_with_work() -> FakeDisk {
  var disk = FakeDisk.new()
  disk.write_file("work/shot.blend", "scene")
  disk.write_file("work/maps/wood/oak.png", "texture")
  disk.folders["out"] = true
  disk
}

with Fs, Disk, FileInfo, FileControl = disk_with_work()

fn record_of_work() -> Record {
  work = io.Folder.open_to_read("work")
  names: List<Text> = ["shot.blend", "maps/wood/oak.png"]
  var files = Map<Text, Text>()
  for name in names { files[name] = records.digest(work.open(name)) }
  Record {
    id: uuid.nil,
    project: "/film",
    scene: "shot",
    origin: Origin { artist: "ann", stamp: 1, came_from: versions.blank },
    saved_at: Moment.epoch(),
    files,
  }
}

fn deposit_work(record: Record) {
  work = io.Folder.open_to_read("work")
  deposit(io.Folder.open_to_edit("out"), "v001", record, name => work.open(name))
}

fn verify_deposit(record: Record) { verify(io.Folder.open_to_read("out/v001"), record) }

test "a bundle survives a power cut" {
  record = record_of_work()
  deposit_work(record)
  Disk.restart(each(0..10))
  verify_deposit(record)
  expect io.read_text("out/v001/maps/wood/oak.png") == "texture"
  expect io.list_names("out") == ["v001"]
}

test "a bundle replaces nothing, not even an empty folder" {
  io.make_folders("out/v001")
  expect deposit_work(record_of_work()) fails io.Error { reason: :exists, .. }
  expect io.list_names("out") == ["v001"] and io.list_names("out/v001").is_empty()
}

test "a file that has changed since it was recorded leaves no bundle" {
  record = record_of_work()
  io.save("work/shot.blend", "scenE")
  expect deposit_work(record) fails Mismatch { .. }
  expect io.list_names("out").is_empty()
}

test "a full disk leaves nothing behind" {
  Fs.free_bytes = each(0, 6, 100)
  expect deposit_work(record_of_work()) fails io.Error { reason: :full, .. }
  expect io.list_names("out").is_empty()
}

// There are three files, three folders and the bundle's own name.
test "each of the seven syncs disqualifies the bundle if it fails" {
  Fs.syncs_before_failure = each(0..7)
  expect deposit_work(record_of_work()) fails io.Error { .. }
  expect not io.exists("out/v001")
}

test "a power cut at any change leaves all of the bundle or none" {
  record = record_of_work()
  changes = each(0..=30)
  Disk.power_loss_after = changes
  is_saved = {
    deposit_work(record)
    true
  } catch _ {
    false
  }

  if changes == 30 { expect is_saved }  // So no change was left out.

  Disk.restart(each(0..10))
  if is_saved or io.exists("out/v001") { verify_deposit(record) }
}

test "a power cut while a bundle is discarded leaves all of it or none" {
  record = record_of_work()
  deposit_work(record)
  changes = each(0..=15)
  Disk.power_loss_after = changes
  is_gone = {
    discard(io.Folder.open_to_edit("out"), "v001", () => {})
    true
  } catch _ {
    false
  }

  if changes == 15 { expect is_gone }

  Disk.restart(each(0..10))
  if is_gone { expect io.list_names("out").is_empty() }
  if io.exists("out/v001") { verify_deposit(record) }
}

// This is the long example in FIPS 180-2.
test "a digest is the SHA-256 of the whole file" {
  io.save("work/long", "a".repeat(1_000_000))
  expect records.digest(io.open("work/long"))
    == "cdc76e5c9914fb9281a1c7e284d73e67f1809a48a497200e046d39ccc7112cd0"
}

test "a changed byte or another record fails verification" {
  record = record_of_work()
  deposit_work(record)
  expect verify_deposit(Record { ..record, id: uuid.max_value }) fails Mismatch { .. }
  io.save("out/v001/maps/wood/oak.png", "texturE")
  expect verify_deposit(record) fails Mismatch { .. }
}
