// What the scan's tests and the command's both need to know of the fake disk.

// The disk adds a nanosecond to its clock for each write. So for the next file to be dated exactly
// `nanos`, the clock has to be set to this.
pub fn clock_before_write(nanos: Int) -> Int { nanos - 1 }
