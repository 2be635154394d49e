// Helpers that make the simulated disk fail, or stop the server at a given write.
import server/scenarios { kill, main_host, program_is_running }

// Each number is how many work before the next one fails. A change is a write, a flush or the like.
// A call may also be a look or a read.
pub type Faults = changes(List<Int>) | calls(List<Int>)

// That many changes work, and then the next `failures` of them fail.
pub fn failing_after(changes: Int, failures: Int) -> Faults {
  :changes([changes] + List.filled(failures - 1, 0))
}

// The disk is sound again afterwards.
pub fn with_faults<R>(faults: Faults, work: fn() -> R) -> R {
  main_host().edit_disk(disk => match faults {
    :changes(gaps) => disk.failing_changes = gaps
    :calls(gaps) => disk.failing_calls = gaps
  })

  outcome = work()
  main_host().edit_disk(disk => {
    disk.failing_changes.clear()
    disk.failing_calls.clear()
  })

  outcome
}

// Whether the work hasn't yet met all of its faults.
pub fn has_faults_to_come() -> Bool {
  main_host()
    .edit_disk(disk => not disk.failing_changes.is_empty() or not disk.failing_calls.is_empty())
}

pub fn changes_so_far() -> Int { main_host().edit_disk(disk => disk.changes_tried) }

pub type Ending =
  | power_cut
  | kill      // What wasn't flushed stays in the disk's cache, where a later power cut can tear it.
  | bad_disk  // Some changes fail, and the power is cut once the work is over.

// Runs the work with the disk set to stop after that many changes, and leaves the server down.
// `failures` is for a bad disk, and `seed` is as for `reboot`.
pub fn stop_after<R: Owned>(
  changes: Int,
  ending: Ending,
  seed: Int,
  failures: Int = 1,
  work: fn() -> R,
) -> R {
  outcome = if ending is :bad_disk {
    with_faults(failing_after(changes, failures), work)
  } else {
    // After a kill's snapshot, the lack of power keeps the server from acknowledging anything.
    main_host().edit_disk(disk => {
      if ending is :kill { disk.snapshot_at = changes }
      disk.power_loss_after = changes
    })

    work()
  }

  if ending is :kill { rewind_to_snapshot() } else { reboot(seed) }
  outcome
}

// The seed decides which unflushed writes are kept, lost or torn. With 0, they're all lost, and
// with an odd one, a torn write may leave garbage.
pub fn reboot(seed: Int) {
  if program_is_running() { kill() }
  main_host().edit_disk(disk => {
    disk.garbles_torn_writes = seed % 2 == 1
    disk.restart(seed)
  })
}

fn rewind_to_snapshot() {
  if program_is_running() { kill() }
  main_host().edit_disk(disk => {
    disk = disk.at_snapshot()
    disk.power_loss_after = -1
  })
}
