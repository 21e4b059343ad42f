// Reads a recording, and has its cables checked and its report printed.
import cores
import io
import ./batch { Batch }
import ./checker { Checker, Report, byte_order_mark }
import ./pieces

// A smaller file is checked sooner than the cores can share it out.
const large_file_size = 1 << 20

// Reports on each line as soon as it has all arrived, as it may come from a tester that's running.
fn check_stream(edit batch: Batch, edit checker: Checker, take input: io.Reader) {
  var report = Report(), searched: Size = 0, is_start = true
  loop {
    is_end = input.fill(searched + 1) <= searched
    if is_end or input.buffered()[searched..].has('\n') {
      if is_start and input.buffered().starts_with(byte_order_mark) {
        input.skip(byte_order_mark.size)
      }

      is_start = false
      text = input.buffered()
      report.clear()
      checked = checker.check_lines(text, text.size, edit report)
      if is_end { checker.check_line(text[checked..], edit report) }
      batch.print_report(report)
      if is_end { return }
      input.skip(checked)
    }

    searched = input.buffered().size
  }
}

// Cores that read through one handle slow each other down. They still have to if the file can't be
// opened again.
fn open_for_each_core(take file: io.File, stat: io.Stat, path: Path?) -> List<io.File> {
  var handles: List<io.File> = [file]
  while handles.size < cores.count() and path is some(named) {
    again = io.open(named) catch _ { break }
    if not again.stat().is_same_file(stat) { break }
    handles.push(again)
  }

  handles
}

fn check_file(edit batch: Batch, edit checker: Checker, take file: io.File, path: Path?) {
  stat = file.stat()
  if stat.kind == :file and stat.size >= large_file_size {
    handles = open_for_each_core(file, stat, path)
    pieces.check_file(edit batch, checker.plan, checker.wording, handles, stat.size, cores.count())
  } else {
    check_stream(edit batch, edit checker, file.into_reader())
  }
}

fn check_input(edit batch: Batch, edit checker: Checker, path: Path?) {
  input = if path is some(named) { some(io.open(named)) } else { io.open_stdin() }
  match take input {
    some(file) => check_file(edit batch, edit checker, file, path)
    none => check_stream(edit batch, edit checker, io.stdin())
  }
}

// Reads standard input if there's no path. A damaged line doesn't stop the others from being
// checked.
pub fn check(edit batch: Batch, edit checker: Checker, name: Str, path: Path?) {
  // A recording that's unreadable or has no cables is an error.
  claim if check_input failed _ { batch.input_errors > 0 }
  claim batch.input_errors > 0 or batch.has_cable()

  batch.start_recording(name)
  check_input(edit batch, edit checker, path) catch e {
    return batch.report_input_error("{e.unquoted()}")
  }

  batch.finish_recording()
}
