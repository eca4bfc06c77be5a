// In a scene, computing takes no time. So to make a check long, this disk takes a while to read
// each piece of any file that's larger than `small_file_bytes`.
import system { Disk, OpenFile }
import tasks

pub const small_file_bytes = 1_000
pub const long_check = 20s

pub data SlowReads {}

pub SlowReads is Disk {
  fn read_at_yielding(self, file: OpenFile, at: Int, edit into: [u8]) -> Disk.read_at_yielding {
    if into.size > small_file_bytes { _ = tasks.sleep(long_check) }
    match Disk.read_at_yielding(file, at, edit into) {
      :ok(n) => :ok(n)
      :failed(e) => :failed(e)
      else => :failed(:canceled)
    }
  }

  forward open,
    open_like,
    open_to_change,
    open_above,
    save_target,
    draft,
    draft_in_turn,
    draft_like,
    create_to_replace,
    publish,
    copy_range,
    read_at,
    write_at,
    sync,
    sync_yielding,
    resize,
    reserve,
    truncate_and_reopen,
    size,
    stat_file,
    lock,
    is_locked,
    sync_parent,
    unlink,
    keep_open,
    free_space,
    close,
    real_path
}
