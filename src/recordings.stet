// Reads a recording, and has its cables checked and its report printed.
import cores
import io
import system
import ./batch { Batch }
import ./checker { Checker, Report, are_against }
import ./format
import ./pieces

// A smaller file is checked sooner than the cores can share it out.
const large_file_size = 1 << 20

// All that's left for a reader to read, of a file that has these contents.
spec fn unread(input: io.Reader, contents: [u8]) -> [u8] {
  end = min(contents.size, input.end)
  contents[min(input.position(), end)..end]
}

// Reports on each line as soon as it has all arrived, as it may come from a tester that's running.
fn check_stream(edit batch: Batch, edit checker: Checker, take input: io.Reader) {
  claim never uses files except [files.read]
  claim are_against(batch.checked, checker.plan) or not are_against(old batch.checked, checker.plan)
  claim every contents: List<u8> {
    if succeeds and io.holds(old input.name, contents) {
      batch.lines() == (old batch).lines() + format.lines_of(unread(old input, contents))
    }
  }

  var report = Report(), searched: Size = 0
  spec var done: List<u8> = []
  loop {
    invariant identical(checker.plan, old checker.plan)
    invariant are_against(batch.checked, checker.plan)
      or not are_against(old batch.checked, checker.plan)
    invariant input.name == old input.name and input.end == old input.end
    invariant input.position() == (old input).position() + done.size
    invariant format.is_line_start(done, done.size)
      and batch.lines() == (old batch).lines() + format.lines_of(done)
    invariant every contents: List<u8> {
      if io.holds(input.name, contents) { done.is_prefix_of(unread(old input, contents)) }
    }

    is_end = input.fill(searched + 1) <= searched
    spec arrived = done + input.buffered()
    prove every contents: List<u8> {
      if io.holds(input.name, contents) {
        arrived.is_prefix_of(unread(old input, contents))
          and (not is_end or arrived.size == unread(old input, contents).size)
      }
    }

    if is_end or input.buffered()[searched..].has('\n') {
      text = input.buffered()
      prove is_end or text.has('\n')
      report.clear()
      checked = checker.check_lines(text, text.size, edit report)
      if is_end and checked < text.size {
        proof format.last_line(text[checked..])
        proof format.lines_split(text, checked)
        checker.check_line(text[checked..], edit report)
      }

      spec used = if is_end { text } else { text[..checked] }
      prove report.lines() == format.lines_of(used)
      proof format.lines_join(done, used)
      spec done = done + used
      batch.print_report(report)
      prove batch.lines() == (old batch).lines() + format.lines_of(done)
      if is_end {
        prove arrived == done
        prove every contents: List<u8> {
          if io.holds(input.name, contents) { arrived == unread(old input, contents) }
        }

        return
      }

      prove done.is_prefix_of(arrived) and checked > 0
      input.skip(checked)
    }

    searched = input.buffered().size
  }
}

// Cores that read through one handle slow each other down. They still have to if the file can't be
// opened again.
fn open_for_each_core(take file: io.File, stat: io.Stat, path: Path?) -> List<io.File> {
  var handles: List<io.File> = [file]
  while handles.size < cores.count() and path is some(named) {
    again = io.open(named) catch _ { break }
    if not again.stat().is_same_file(stat) { break }
    handles.push(again)
  }

  handles
}

// The report on a file that has changed may mix two recordings, and miss the faults of both. A pipe
// or a terminal is meant to be written to while it's read.
fn fail_if_changed(name: Str, opened: io.Stat, now: io.Stat) {
  if opened.kind == :file and (now.size != opened.size or now.modified != opened.modified) {
    fail io.Error { path: name, reason: :changed }
  }
}

fn check_file(edit batch: Batch, edit checker: Checker, take file: io.File, path: Path?) {
  // Either way, it's all of this file that's checked.
  claim before check_stream(_, _, input) {
    input.name == old file.name and input.position() == 0 and input.end >= system.no_limit
  }

  claim before pieces.check_file(_, _, _, _, file_size, _, _) {
    any io.File.stat(measured) returned stat {
      measured.name == old file.name and stat.size == file_size
    }
  }

  // Once a file has been read, its size and time are what they were when it was opened.
  claim if succeeds {
    (after check_stream returned _ { io.File.stat called })
      and after pieces.check_file returned _ { io.File.stat called }
  }

  claim if succeeds {
    io.File.stat.calls.first()?.result is some(opened)
      and last io.File.stat(measured) returned now
      and measured.name == old file.name
      and (opened.kind != :file or (now.size == opened.size and now.modified == opened.modified))
  }

  stat = file.stat()
  if stat.kind == :file and stat.size >= large_file_size {
    handles = open_for_each_core(file, stat, path)
    pieces.check_file(edit batch, checker.plan, checker.wording, handles, stat.size, cores.count())
    fail_if_changed(handles[0].name, stat, handles[0].stat())
  } else {
    check_stream(edit batch, edit checker, file.reader())
    fail_if_changed(file.name, stat, file.stat())
  }
}

// Standard input that `io.open_stdin` won't open may still be a file, which has been partly read or
// is open for writing too.
fn check_stdin_in_order(edit batch: Batch, edit checker: Checker) {
  stat = io.stat("/dev/stdin")
  check_stream(edit batch, edit checker, io.stdin())
  if stat is some(opened) and io.stat("/dev/stdin") is some(now) {
    fail_if_changed("standard input", opened, now)
  }
}

fn check_input(edit batch: Batch, edit checker: Checker, path: Path?) {
  // The input is checked in just one way, and no failure to read it is dropped.
  claim if succeeds {
    check_stream.calls.size + pieces.check_file.calls.size == 1
      and check_stream never failed
      and pieces.check_file never failed
      and check_file never failed
      and fail_if_changed never failed
  }

  claim if succeeds and path is not none { check_file called }
  claim before io.open(opened) { identical(some(opened), path) }
  claim if path is not none { io.open_stdin never called and io.stdin never called }

  input = if path is some(named) { some(io.open(named)) } else { io.open_stdin() }
  match take input {
    some(file) => check_file(edit batch, edit checker, file, path)
    none => check_stdin_in_order(edit batch, edit checker)
  }
}

// Reads standard input if there's no path. A damaged line doesn't stop the others from being
// checked.
pub fn check(edit batch: Batch, edit checker: Checker, name: Str, path: Path?) {
  claim check_input.calls.size == 1
  claim before check_input(started, _, given) { not started.has_cable() and identical(given, path) }

  // A recording that's unreadable or has no cables is an error.
  claim if check_input failed _ { batch.input_errors > 0 }
  claim batch.input_errors > 0 or batch.has_cable()

  batch.start_recording(name)
  check_input(edit batch, edit checker, path) catch e {
    return batch.report_input_error("{e.unquoted()}")
  }

  batch.finish_recording()
}
