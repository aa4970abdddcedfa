// The ways that the tests cut a run short.
import system { FakeDisk }

with Fs, Disk, FileInfo, FileControl = FakeDisk.new()

// A failed write or sync leaves the machine up, with its cache.
pub type Fault = kill | power_cut | failed_change | failed_sync

// Has the fault come after `delay` changes to the disk, or for a failed sync, after as many syncs.
pub fn schedule(fault: Fault, delay: Int) {
  match fault {
    :power_cut => Disk.power_loss_after = delay
    :kill => Disk.failing_changes = [delay] + List.filled(20, 0)  // No cleanup gets through.
    :failed_change => Disk.failing_changes = [delay]
    :failed_sync => Disk.syncs_before_failure = delay
  }
}

// Lets changes and syncs work again. A power cut lasts until `Disk.restart`.
pub fn clear() {
  Disk.failing_changes = []
  Disk.syncs_before_failure = none
}
