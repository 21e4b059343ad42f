// The steps by which `Worker.check` is proved to check just its own lines.
part of pieces

// What's known once a piece's `skipped` and then its `checked` bytes have been used.
proof fn piece_is_done(file: [u8], start: Int, end: Int, skipped: [u8], checked: [u8]) {
  spec at = start + skipped.size + checked.size

  require 0 <= start < end <= file.size, at <= file.size
  require skipped + checked == file[start..at]
  require is_complete(start == 0, end - start, skipped, checked, at == file.size)

  claim lines_between(file, start, end) == format.lines_of(checked)
}

spec fn has_no_lf(text: [u8], start: Int, end: Int) -> Bool {
  every at in max(start, 0)..min(end, text.size) { text[at] != '\n' }
}

// Whether these bytes, from the start of a piece, stop short of any line that's a later piece's.
spec fn stay_within(is_first: Bool, piece_size: Int, skipped: [u8], checked: [u8]) -> Bool {
  (if is_first { skipped.is_empty() } else { skipped.last() == '\n' or checked.is_empty() })
    and has_no_lf(skipped, 0, skipped.size - 1)
    and (checked.is_empty() or skipped.size <= piece_size)
    and has_no_lf(checked, piece_size - skipped.size, checked.size - 1)
}

spec fn is_complete(
  is_first: Bool,
  piece_size: Int,
  skipped: [u8],
  checked: [u8],
  is_end: Bool,
) -> Bool {
  stay_within(is_first, piece_size, skipped, checked)
    and (is_end
      or (skipped.size + checked.size > piece_size and format.is_line_start(checked, checked.size)))
}
