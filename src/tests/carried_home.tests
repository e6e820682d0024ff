// Saves that were copied home by hand, and the note that's left while they're synced.
import file_details
import io
import server/scenarios { main_host, read_file }
import ./helpers/checks { holds_work, printed, work_at_home, work_in_fallbacks }
import ./helpers/faults { fail_each_change, lose_what_is_not_synced }
import ./helpers/fixtures { carry_home_by_hand, copy_to_local, note_in, record_in }
import ./helpers/studio { below_here, homeward, in_studio, on_machine }

test "a save that was carried home by hand is synced before its fallback copy goes" with scenarios {
  in_studio(() => {
    path = carry_home_by_hand()
    expect homeward("return") == printed("shot is home as v001, from {path}")
    lose_what_is_not_synced()
    expect work_at_home() == ["one"] and work_in_fallbacks().is_empty()
    expect record_in("film/shot/v001").contains(`"artist": "ann"`)
  })
}

// The bytes that a failed sync dropped still read back, and the next sync succeeds without them.
test "a second return doesn't trust a version whose sync failed in the first" with scenarios {
  in_studio(() => {
    path = carry_home_by_hand()
    _ = fail_each_change(30, () => homeward("return"))

    result = homeward("return")
    lose_what_is_not_synced()
    if result.exit_code != 0 {
      expect result.stdout == "" and holds_work(path, "one")

      // The artist does as the note says.
      expect result.stderr.contains(note_in(path))
      scenarios.remove_file(note_in(path))
      on_machine(() => io.remove_tree("film/shot/v001"))
      expect homeward("return") == printed("shot is home as v001, from {path}")
    }

    expect work_at_home() == ["one"] and work_in_fallbacks().is_empty()
  })
}

// A run that can change nothing after a failure leaves what it would if it were killed there.
test "wherever a run fails, and whatever it can do after that, work carried home isn't lost"
    with scenarios {
  set_time_limit(120s)
  in_studio(() => {
    path = carry_home_by_hand()
    if each(false, true) { copy_to_local(path) }
    _ = fail_each_change(50, () => homeward("return"), gaps: List.filled(each(0, 1, 99), 0))

    copies = work_in_fallbacks()
    result = homeward(each("return", "save work/shot.blend --artist ann --from v1"))
    lose_what_is_not_synced()
    if not holds_work("film/shot/v001", "one") {
      expect not copies.is_empty() and work_in_fallbacks() == copies
      expect not result.stdout.contains("is home")
    }
  })
}

// The note takes four changes. Then the version's three files are synced in turn.
test "a failed sync is told, and its note survives a power cut" with scenarios {
  in_studio(() => {
    path = carry_home_by_hand()
    failing = each(6..9)
    main_host().edit_disk(disk => disk.failing_changes = [failing])
    result = homeward(each("return", "save work/shot.blend --artist ann"))

    expect main_host().edit_disk(disk => disk.has_lost_writes())
    expect result.stderr.contains(`"v001" of shot failed a sync`) and holds_work(path, "one")
    lose_what_is_not_synced()
    expect read_file(note_in(path)) is some(note) and note.contains("delete this note")
  })
}

test "a note that a watcher leaves is told once too" with scenarios {
  in_studio(() => {
    path = carry_home_by_hand()
    main_host().edit_disk(disk => disk.failing_changes = [6])  // This is the version's first sync.
    watcher = scenarios.start_command("-p film -f usb return --every 30s")
    scenarios.wait(100s)
    expect watcher.stderr().count("kept {path}") == 1 and watcher.stderr().count(note_in(path)) == 1
    expect watcher.stdout() == ""
    watcher.signal(:term)
    expect watcher.wait_for_exit(1s) is not none
  })
}

test "a fallback that's too full for the note needs nothing but room" with scenarios {
  in_studio(() => {
    path = carry_home_by_hand()
    main_host().edit_disk(disk => disk.free_bytes = each(0, 10))
    result = homeward("return")
    expect result.exit_code == 1 and result.stderr.contains("until a note can be left")

    main_host().edit_disk(disk => disk.free_bytes = 1 << 20)
    expect homeward("return") == printed("shot is home as v001, from {path}")
  })
}

test "a version isn't synced while its note can't be written" with scenarios {
  in_studio(() => {
    path = carry_home_by_hand()
    on_machine(() => file_details.chmod(below_here(path), 0o555))
    (command, exit_code) = each(("return", 1), ("save work/shot.blend --artist ann --from v1", 0))
    result = homeward(command)
    expect result.exit_code == exit_code and not result.stdout.contains("is home")
    expect result.stderr.contains("kept") and result.stderr.contains(path)

    lose_what_is_not_synced()
    expect holds_work(path, "one") and not holds_work("film/shot/v001", "one")
  })
}
