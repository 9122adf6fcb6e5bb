// What the scan's tests share. Their paths are below the folder data, on a fake disk.
import file_details
import system { FakeDisk, FileTime }
import unix { FileControl, FileInfo }
import ../fake_disk { clock_before_write }
import ../hours { Arrival, ByteCount, File, Hour, Second, Stamp }
import ./entries { Convention }
import ./remarks { Remarks }
import ./root { Tree }

with Fs, Disk, FileInfo, FileControl = FakeDisk.new()

pub const usual = Convention { marker: "_SUCCESS", time: :changed }

pub fn write_at(second: Int, path: Str, size: Size) {
  Fs.time = clock_before_write(second * 1_000_000_000)
  Fs.write_file("data/{path}", List.filled(size, u8(0)))
}

pub fn path_of(text: Str) -> Path {
  here: Path = "."
  here.inside(text) else panic("it's inside")
}

pub fn messages_in(remarks: Remarks) -> List<Text> {
  remarks.problems.map(problem => problem.message())
}

// As cp -a, rsync -a and tar do to each folder, once they've filled it.
pub fn backdate_at(second: Int, folder: Str) {
  Fs.time = second * 1_000_000_000
  long_ago = FileTime.from_seconds(1)
  file_details.set_times(path_of("data/{folder}"), long_ago, long_ago)
}

pub fn file(size: ByteCount, second: Second) -> File {
  File { size, arrival: Arrival.at(Stamp { second }) }
}

pub fn only_hour(tree: Tree) -> Hour {
  [[hour]] = tree.sources.values() else panic("there should be one hour")
  hour
}
