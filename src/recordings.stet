// Reads a recording, and has its cables checked and its report printed.
import cores
import io
import system
import ./batch { Batch }
import ./checker { Checker, Report, are_against }
import ./format
import ./pieces

// A smaller file is checked sooner than the cores can share it out.
const large_file_size = 1 << 20

// All that's left for a reader to read, of a file that has these contents.
spec fn unread(input: io.Reader, contents: [u8]) -> [u8] {
  end = min(contents.size, input.end)
  contents[min(input.position(), end)..end]
}

// Reports on each line as soon as it has all arrived, as it may come from a tester that's running.
fn check_as_lines_arrive(edit batch: Batch, edit checker: Checker, take input: io.Reader) {
  claim never uses files except [files.read]
  claim are_against(batch.checked, checker.plan) or not are_against(old batch.checked, checker.plan)
  claim every contents: List<u8> {
    if succeeds and io.holds(old input.name, contents) {
      batch.lines() == (old batch).lines() + format.lines_of(unread(old input, contents))
    }
  }

  var report = Report(), searched: Size = 0
  spec var done: List<u8> = []
  loop {
    invariant identical(checker.plan, old checker.plan)
    invariant are_against(batch.checked, checker.plan)
      or not are_against(old batch.checked, checker.plan)
    invariant input.name == old input.name and input.end == old input.end
    invariant input.position() == (old input).position() + done.size
    invariant format.is_line_start(done, done.size)
      and batch.lines() == (old batch).lines() + format.lines_of(done)
    invariant every contents: List<u8> {
      if io.holds(input.name, contents) { done.is_prefix_of(unread(old input, contents)) }
    }

    is_end = input.fill(searched + 1) <= searched
    spec arrived = done + input.buffered()
    prove every contents: List<u8> {
      if io.holds(input.name, contents) {
        arrived.is_prefix_of(unread(old input, contents))
          and (not is_end or arrived.size == unread(old input, contents).size)
      }
    }

    if is_end or input.buffered()[searched..].has('\n') {
      text = input.buffered()
      prove is_end or text.has('\n')
      report.clear()
      checked = checker.check_lines(text, text.size, edit report)
      if is_end and checked < text.size {
        proof format.last_line(text[checked..])
        proof format.lines_split(text, checked)
        checker.check_line(text[checked..], edit report)
      }

      spec used = if is_end { text } else { text[..checked] }
      prove report.lines() == format.lines_of(used)
      proof format.lines_join(done, used)
      spec done = done + used
      batch.print_report(report)
      prove batch.lines() == (old batch).lines() + format.lines_of(done)
      if is_end {
        prove arrived == done
        prove every contents: List<u8> {
          if io.holds(input.name, contents) { arrived == unread(old input, contents) }
        }

        return
      }

      prove done.is_prefix_of(arrived) and checked > 0
      input.skip(checked)
    }

    searched = input.buffered().size
  }
}

// Cores that read through one handle slow each other down. They still have to if the file can't be
// opened again.
fn open_for_other_cores(opened: io.Stat, path: Path?) -> List<io.File> {
  var handles = List<io.File>()
  while handles.size < cores.count() - 1 and path is some(named) {
    again = io.open(named) catch _ { break }
    if not again.stat().is_same_file(opened) { break }
    handles.push(again)
  }

  handles
}

// An open recording. Standard input only comes as a `file` if `io.open_stdin` will open it. A file
// that has been partly read, or is open for writing too, comes as a stream, just as a pipe does.
type Input = file(io.File) | stdin_stream

fn Input.open(path: Path?) -> Input {
  if path is some(named) { return :file(io.open(named)) }
  :file(io.open_stdin() else return :stdin_stream)
}

fn Input.name(self) -> Str {
  if self is :file(file) { file.name } else { "standard input" }
}

fn Input.stat(self) -> io.Stat? {
  if self is :file(file) { file.stat() } else { io.stat("/dev/stdin") }
}

// A pipe or a terminal is meant to be written to while it's read, so only a file counts.
fn has_changed(opened: io.Stat, now: io.Stat) -> Bool {
  opened.kind == :file and (now.size != opened.size or now.modified != opened.modified)
}

// The report on a file that has changed may mix two recordings, and miss the faults of both.
fn check_and_fail_if_changed(edit batch: Batch, edit checker: Checker, input: Input, path: Path?) {
  // Either way, it's all of a file that's checked.
  claim before check_as_lines_arrive(_, _, reader) {
    if input is :file(file) {
      reader.name == file.name and reader.position() == 0 and reader.end >= system.no_limit
    }
  }

  claim before pieces.check_on_every_core(_, _, _, _, _, file_size, _, _) {
    input is :file(file) and any io.File.stat(measured) returned stat {
      measured.name == file.name and stat.size == file_size
    }
  }

  // Once a file has been read, its size and time are what they were when it was opened.
  claim if succeeds and input is :file(_) {
    (after check_as_lines_arrive returned _ { io.File.stat called })
      and after pieces.check_on_every_core returned _ { io.File.stat called }
  }

  claim if succeeds and input is :file(file) {
    io.File.stat.calls.first()?.result is some(opened)
      and last io.File.stat(measured) returned now
      and measured.name == file.name
      and (opened.kind != :file or (now.size == opened.size and now.modified == opened.modified))
  }

  // No change that's seen is dropped, even on a stream.
  claim if succeeds { has_changed never returned true }

  at_start = input.stat()
  match input {
    :file(file)
        if at_start is some(stat) and stat.kind == :file and stat.size >= large_file_size => {
      (plan, wording) = (checker.plan, checker.wording)
      handles = open_for_other_cores(stat, path)
      pieces.check_on_every_core(edit batch, plan, wording, file, handles, stat.size, cores.count())
    }
    :file(file) => check_as_lines_arrive(edit batch, edit checker, file.reader())
    :stdin_stream => check_as_lines_arrive(edit batch, edit checker, io.stdin())
  }

  if at_start is some(opened) and input.stat() is some(now) and has_changed(opened, now) {
    fail io.Error { path: input.name(), reason: :changed }
  }
}

fn open_and_check(edit batch: Batch, edit checker: Checker, path: Path?) {
  // The input is checked in just one way, and no failure to read it is dropped.
  claim if succeeds {
    check_as_lines_arrive.calls.size + pieces.check_on_every_core.calls.size == 1
      and check_as_lines_arrive never failed
      and pieces.check_on_every_core never failed
      and check_and_fail_if_changed never failed
  }

  claim if succeeds { check_and_fail_if_changed called }
  claim before check_and_fail_if_changed(_, _, input, _) { path is none or input is :file(_) }
  claim before io.open(opened) { identical(some(opened), path) }
  claim if path is not none { io.open_stdin never called and io.stdin never called }

  check_and_fail_if_changed(edit batch, edit checker, Input.open(path), path)
}

// Reads standard input if there's no path. A damaged line doesn't stop the others from being
// checked.
pub fn check_recording(edit batch: Batch, edit checker: Checker, name: Str, path: Path?) {
  claim open_and_check.calls.size == 1
  claim before open_and_check(started, _, given) {
    not started.has_cable() and identical(given, path)
  }

  // A recording that's unreadable or has no cables is an error.
  claim if open_and_check failed _ { batch.input_errors > 0 }
  claim batch.input_errors > 0 or batch.has_cable()

  batch.start_recording(name)
  open_and_check(edit batch, edit checker, path) catch e {
    return batch.report_input_error("{e.unquoted()}")
  }

  batch.finish_recording()
}
