// Saves a large file that several cores write at once, in any order. As with `io.save`, the file is
// replaced all at once, and is durable when that returns.
//
// The disk is kept busy from the start, by syncing what has been written so far, so that the last
// sync has little left to wait for.
import file_changes { SaveOptions }
import io
import system { Disk, FileId }
import tasks

const progress_made = tasks.Notify.new()

locked port Progress = Writes { start, try_turn, end_write, finish, next_step }

default Progress = Writes {}

// A sync is started whenever `sync_bytes` more have been written.
type Writes {
  sync_bytes: Size = 8 << 20,
  writers: Int = 0,
  unsynced: Int = 0,
  is_finished: Bool = false,
}

fn Writes.start(edit self) { self = Writes { sync_bytes: @sync_bytes } }

// The system lets one core at a time write to a file, and the others would spin.
fn Writes.try_turn(edit self, insists: Bool) -> Bool {
  if @writers > 0 and not insists { return false }
  @writers += 1
  true
}

fn Writes.end_write(edit self, size: Int) {
  @writers -= 1
  @unsynced += size
  if @unsynced - size < @sync_bytes <= @unsynced { progress_made.wake_all() }
}

fn Writes.finish(edit self) {
  @is_finished = true
  progress_made.wake_all()
}

type Step = wait | sync | stop

fn Writes.next_step(edit self) -> Step {
  if @is_finished { return :stop }
  if @unsynced < @sync_bytes { return :wait }
  @unsynced = 0
  :sync
}

pub type Draft { file: FileId, name: Text }

// Returns false, and writes nothing, if another core is writing and the caller doesn't insist.
pub fn Draft.write_at(self, at: Size, bytes: [u8], insists: Bool) -> Bool {
  if not Progress.try_turn(insists) { return false }
  outcome = Disk.write_at(@file, at, bytes)
  Progress.end_write(bytes.size)
  if outcome is :failed(reason) { fail io.Error { path: @name, reason } }

  // The syncs are started by a task on one of the cores that write.
  _ = tasks.yield_now()
  true
}

fn Draft.keep_syncing(self) {
  loop {
    var step = Step.wait
    _ = progress_made.wait_until(forever, () => {
      step = Progress.next_step()
      step != :wait
    })

    if step != :sync { return }
    match Disk.sync_yielding(@file, false) {
      :done => {}
      :failed(reason) => fail io.Error { path: @name, reason }
      else => fail io.Error { path: @name, reason: :other }
    }
  }
}

fn Draft.fill<T: Owned, E>(self, size: Size, fill: fn(Draft) -> T fails E | io.Error) -> T {
  // This only saves time. If the disk is full, a write says so.
  _ = Disk.reserve(@file, 0, size)
  Progress.start()
  (result, _) = tasks.all(
    () => {
      filled = fill(self)
      Progress.finish()
      filled
    },
    () => @keep_syncing(),
  )

  result
}

// `fill` has to write all `size` bytes of the file at `path`, which is in `folder`. Save one file
// at a time.
//
// It takes a path, since one that was made here from a name couldn't lead through a link.
pub fn save<T: Owned, E>(
  folder: Path,
  path: Path,
  size: Size,
  fill: fn(Draft) -> T fails E | io.Error,
) -> T {
  // Only `io.save_with` follows a link, so the file is copied to there.
  if io.stat_no_follow(path)?.kind == :link {
    spare = file_changes.create_unnamed(folder)
    result = Draft { file: spare.handle.id(), name: spare.name }.fill(size, fill)
    io.save_with(path, add => spare.read_with(add))
    return result
  }

  name = path.name()?.text() else panic("a file's path ends in a name")
  opened = io.Folder.open_to_edit(folder)
  file_changes.with_uncommitted_file_in(opened, name, SaveOptions { mode: 0o666 }, pending => {
    result = Draft { file: pending.file, name: opened.name_of(name) }.fill(size, fill)
    pending.commit()
    result
  })
}
