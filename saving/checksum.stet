// Notices that a text has been changed since it was saved.
part of totals

// An end line of one layout doesn't pass under the heading of the other, since a text that's partly
// written over an older one can have both.
fn has_right_checksum(lines: [Str]) -> Bool {
  proved require lines.size >= 2
  spec above = lines[..lines.size - 1].map(line => line.bytes)
  claim every end: End {
    if lines[lines.size - 1] == end_line(end.count, end.checksum) {
      result == (end.checksum == checksum_due(above))
    }
  }

  stated = read_end(lines[lines.size - 1])?.checksum
  if lines[0] == unguarded_heading { return stated is none }
  stated == Int(checksum_of(lines[..lines.size - 1]))
}

// The checksum is of the lines as `save` ends them, so that CR LF and a byte order mark don't
// count.
fn checksum_of(lines: [Str]) -> u32 {
  spec written = lines.map(line => line.bytes)
  claim result == crc.crc32_of(0, joined(written))

  var checksum: u32 = 0
  for at, line in lines {
    invariant checksum == crc.crc32_of(0, joined(written[..at]))

    checksum = crc.crc32(crc.crc32(checksum, line), "\n")
  }

  checksum
}
