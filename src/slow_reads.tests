// In a scene, computing takes no time. So to make a check long, this disk takes a while to read
// each piece of a trace that's padded with `small_file_bytes` blank lines or more. The store's own
// files are read at the usual speed.
import system { Disk, OpenFile }
import tasks

pub const small_file_bytes = 1_000
pub const long_check = 20s

// Half will do, since a test may cut a file short.
fn is_padded(piece: [u8]) -> Bool { piece.contains("\n".repeat(small_file_bytes / 2)) }

pub data SlowReads {}

pub SlowReads is Disk {
  fn read_at_yielding(self, file: OpenFile, at: Int, edit into: [u8]) -> Disk.read_at_yielding {
    if Disk.read_at(file, at, edit into) is :ok(n) and is_padded(into[..n]) {
      _ = tasks.sleep(long_check)
    }

    match Disk.read_at_yielding(file, at, edit into) {
      :ok(n) => :ok(n)
      :failed(e) => :failed(e)
      else => :failed(:canceled)
    }
  }

  forward open,
    open_like,
    open_to_change,
    open_above,
    save_target,
    draft,
    draft_in_turn,
    draft_like,
    create_to_replace,
    publish,
    copy_range,
    read_at,
    write_at,
    sync,
    sync_yielding,
    resize,
    reserve,
    truncate_and_reopen,
    size,
    stat_file,
    lock,
    is_locked,
    sync_parent,
    unlink,
    keep_open,
    free_space,
    close,
    real_path
}
