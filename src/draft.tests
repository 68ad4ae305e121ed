import sim
import system { FakeDisk }
import ./crew

fn disk_with_old_map() -> FakeDisk {
  var disk = FakeDisk.new()
  disk.files["out/map"] = copy "yesterday's".bytes
  disk
}

with Fs, Disk, FileInfo, FileControl = disk_with_old_map(), Progress = Writes { sync_bytes: 4 }

// Each pair of letters is a job.
fn save_in_pieces(contents: Str) {
  _ = save("out", "out/map", contents.size, map => {
    crew.share(
      contents.size / 2,
      () => 0,
      (edit _, job) => {
        piece = contents.bytes[2 * job..][..2]
        if not map.write_at(2 * job, piece, insists: false) {
          is_written = map.write_at(2 * job, piece, insists: true)
          expect is_written
        }
      },
    )
  })
}

test "pieces from several cores make one file, and nothing else is left" {
  save_in_pieces("abcdefghijklmnop")
  expect io.read_text("out/map") == "abcdefghijklmnop"
  expect io.list_names("out") == ["map"]
}

test "whatever fails, the file is the old one or the new, and the new lasts once it's saved" {
  is_saved = simulate(() => {
    save_in_pieces("abcdefghijklmnop") catch _ { return false }
    true
  })

  Disk.restart(Sim.below(9))
  found = io.read_text("out/map")
  expect found == "abcdefghijklmnop" or (found == "yesterday's" and not is_saved)
}
