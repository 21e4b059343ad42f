// Reads a recording, and has its cables checked and its report printed.
import io
import ./batch { Batch }
import ./checker { Checker, Report }

const byte_order_mark = "\u{feff}"

// Reports on each line as soon as it has all arrived, as it may come from a tester that's running.
fn check_stream(edit batch: Batch, edit checker: Checker, take input: io.Reader) {
  var report = Report {}, searched: Size = 0, is_start = true
  loop {
    is_end = input.fill(searched + 1) <= searched
    if is_end or input.buffered()[searched..].has('\n') {
      if is_start and input.buffered().starts_with(byte_order_mark) {
        input.skip(byte_order_mark.size)
      }

      is_start = false
      text = input.buffered()
      report.clear()
      checked = checker.check_lines(text, text.size, edit report)
      if is_end { checker.check_line(text[checked..], edit report) }
      batch.print_report(report)
      if is_end { return }
      input.skip(checked)
    }

    searched = input.buffered().size
  }
}

// Reads standard input if there's no path. A damaged line doesn't stop the others from being
// checked.
pub fn check(edit batch: Batch, edit checker: Checker, name: Str, path: Path?) {
  batch.start_recording(name)
  check_stream(edit batch, edit checker, io.reader_or_stdin(path)) catch e {
    return batch.report_input_error("{e.unquoted()}")
  }

  batch.finish_recording()
}
