// Notices that a text has been changed since it was saved.
part of totals

// An end line of one layout doesn't pass under the heading of the other, since a text that's partly
// written over an older one can have both.
fn has_right_checksum(lines: [Str], layout: Layout, stated: Int?) -> Bool {
  spec written = lines.map(line => line.bytes)
  proved require lines.size >= 2 and lines[0] == layout.heading
  claim result == (stated == checksum_due(written[..written.size - 1]))

  match layout {
    :one => stated is none
    :two => stated == Int(checksum_of(lines[..lines.size - 1]))
  }
}

// The checksum is of the lines as `save` ends them, so that CR LF and a byte order mark don't
// count.
fn checksum_of(lines: [Str]) -> u32 {
  spec written = lines.map(line => line.bytes)
  claim result == crc.crc32_of(0, joined(written))

  var checksum: u32 = 0
  for at, line in lines {
    invariant checksum == crc.crc32_of(0, joined(written[..at]))

    checksum = crc.crc32(crc.crc32(checksum, line), "\n")
  }

  checksum
}
