// Things that can go wrong on the fake disk, for tests that try several kinds.
import system { FakeDisk }

// This only says what kind of disk it is. The helpers act on that of the test which calls them.
with Fs, Disk, FileInfo, FileControl = FakeDisk.new()

pub type Mishap = nothing | failed_call | failed_change | full_disk | power_cut

// Makes it happen once the disk has taken this many more calls, changes or bytes.
pub fn Mishap.inject(self, point: Int) {
  match self {
    :nothing => {}
    :failed_call => Fs.failing_calls = [point]
    :failed_change => Fs.failing_changes = [point]
    :full_disk => Fs.free_bytes = point
    :power_cut => Disk.power_loss_after = point
  }
}

// Lets calls work again, and gives the disk room. A power cut lasts until `Disk.restart`.
pub fn mend_disk() {
  (Fs.failing_calls, Fs.failing_changes, Fs.free_bytes) = ([], [], 1_000_000)
}
