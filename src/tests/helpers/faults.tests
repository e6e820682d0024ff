// Failures, pauses and power cuts.
import io
import sim
import server/scenarios { CommandResult, main_host }
import ./studio { on_machine }

// This is the worst power cut. `scenarios.power_loss` may spare some of it.
pub fn lose_what_is_not_synced() { main_host().edit_disk(disk => disk.restart(0)) }

// The lock stands for a colleague's long save.
pub fn while_scene_is_locked<R>(f: fn() -> R) -> R {
  _lock = on_machine(() => io.lock("film/shot/.homeward-lock"))
  f()
}

// Each of the next three tries a command once for every step up to `limit`. It fails the test if
// the command has more steps than that, since one would then be left out.

// Fails one call to the disk, which may be one that only reads.
pub fn fail_each_call(limit: Int, command: fn() -> CommandResult) -> CommandResult {
  failing = each(0..=limit)
  main_host().edit_disk(disk => disk.failing_calls = [failing])
  result = command()
  left = main_host().edit_disk(disk => replace(edit disk.failing_calls, []))
  if failing == limit { expect left.size == 1 }
  result
}

// Fails one write, sync or other change, and one more after each of the `gaps`, which count good
// changes. The second result is false if the command was over before any failed.
pub fn fail_each_change(
  limit: Int,
  command: fn() -> CommandResult,
  gaps: [Int] = [],
) -> (CommandResult, Bool) {
  failing = each(0..=limit)
  main_host().edit_disk(disk => disk.failing_changes = [failing] + gaps)
  result = command()
  left = main_host().edit_disk(disk => replace(edit disk.failing_changes, []))
  has_failed = left.size <= gaps.size
  if failing == limit { expect not has_failed }
  (result, has_failed)
}

// Does something else just before one file operation. The second result is none if the command was
// over by then.
pub fn pause_at_each_operation<A, B>(
  limit: Int,
  command: concurrent fn() -> A,
  meanwhile: concurrent fn() -> B,
) -> (A, B?) {
  operation = each(1..=limit)
  (result, done) = sim.pause_at_file_operation(operation, 1m, command, _ => meanwhile())
  if operation == limit { expect done is none }
  (result, done)
}
