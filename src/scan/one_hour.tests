import system { FakeDisk }
import unix { FileControl, FileInfo }
import ./helpers { file, write_at }

with Fs, Disk, FileInfo, FileControl = FakeDisk.new()

test "a file that takes the total past 8 EiB isn't measured" {
  write_at(10, "a", 2)
  metadata = file_details.metadata("data/a", follow: false) else panic("it was just written")
  var reading = Reading { hour: Hour { folder: ".", start: 0 }, total_bytes: Int.max_value() - 3 }
  expect reading.measure(metadata, :changed) == file(2, 10)
  expect reading.measure(metadata, :changed) fails Cause.total_too_large
  expect Cause.total_too_large.description() == "it takes the total past 8 EiB"
}
