// Checks a large file on every core, a piece at a time, and prints the pieces' reports in order.
//
// `cores.fold` would do the dealing, but it makes new buffers for each piece, which took 5 MB more.
part proofs/pieces

import cores
import io
import system { FsError }
import tasks
import ./batch { Batch }
import ./checker { Checker, Report, are_against }
import ./format
import ./notes { Wording }
import ./plan { Plan }

// These only affect speed and memory. Tests make them small.
pub data Sizes {
  block: Int where it >= 1 = 128 << 10,   // A read this large stays in the core's cache.
  report: Int where it >= 1 = 128 << 10,  // Pieces are sized to give a report of at most this.
  largest_piece: Int where it >= 1 = 4 << 20,
}

// A piece has each line that follows an LF from `start` up to `end`. The first piece also has the
// first line.
data Piece { start: Size, end: Size, report: Report, error: FsError? = none }

data Span { start: Size, end: Size }

type Job = check(Piece) | print(Batch, Piece) | stop

// Deals out the pieces, and gives the batch to one core at a time, to print the next report.
type Dealer {
  file_size: Size,
  batch: Batch?,
  spare_reports: List<Report>,  // These limit how far checking gets ahead of printing.
  checked: List<Piece> = [],
  undealt: List<Span>,
  printed_to: Size = 0,
  error: FsError? = none,
}
  claim every method except [finish_print] {
    @printed_to == old @printed_to and @error == old @error
  }

locked port Jobs = Dealer { next, finish_check, finish_print, take_batch, reason_for_stopping }

const printed = tasks.Notify.new()

spec fn covers(start: Int, end: Int, at: Int) -> Int {
  if start <= at < end { 1 } else { 0 }
}

// How many of the spans and pieces that the dealer holds have this byte of the file.
spec fn Dealer.copies_of(self, at: Int) -> Int {
  @undealt.sum(span => covers(span.start, span.end, at))
    + @checked.sum(piece => covers(piece.start, piece.end, at))
}

fn Dealer.next(edit self, piece_size: Size) -> Job? {
  // Only the piece that comes next is printed, by the one core that has the batch.
  claim if result is some(:print(_, piece)) {
    piece.start == @printed_to and @error is none and @batch is none and (old @batch) is not none
  }

  // No byte is lost, or dealt twice.
  claim every at: Size {
    (old self).copies_of(at)
      == @copies_of(at) + match result {
        some(:check(piece) | :print(_, piece)) => covers(piece.start, piece.end, at)
        else => 0
      }
  }

  if @printed_to == @file_size or @error is not none { return :stop }
  if @checked.find_where(piece => piece.start == @printed_to) is some(at) {
    return :print(try @batch.take(), @checked.swap_remove(at))
  }

  // The earliest goes first, or later pieces could take every report and wait for it forever.
  earliest = try @undealt.find_min_by(span => span.start)
  report = try @spare_reports.pop()
  span = @undealt.swap_remove(earliest)
  end = min(span.start + piece_size, span.end)
  if end < span.end { @undealt.push(Span { start: end, end: span.end }) }
  :check(Piece { start: span.start, end, report })
}

// This wakes nobody, since the caller's next job is to print the piece if it's due.
fn Dealer.finish_check(edit self, take piece: Piece, dealt_end: Size) {
  require piece.start <= piece.end <= dealt_end
  claim every at: Size {
    @copies_of(at) == (old self).copies_of(at) + covers(piece.start, dealt_end, at)
  }

  if piece.end < dealt_end { @undealt.push(Span { start: piece.end, end: dealt_end }) }
  @checked.push(piece)
}

fn Dealer.finish_print(edit self, take batch: Batch, take piece: Piece) {
  require piece.start == @printed_to
  claim @printed_to == piece.end and @error == piece.error

  Piece { end, report, error, .. } = take piece
  (@batch, @printed_to, @error) = (some(batch), end, error)
  @spare_reports.push(report)
  printed.wake_all()
}

fn Dealer.take_batch(edit self) -> Batch {
  @batch.take() else panic("a core hands the batch back before it stops")
}

// Returns none if the whole file was reported on.
fn Dealer.reason_for_stopping(self) -> FsError? {
  claim (result is none) == (@error is none and @printed_to >= @file_size)

  if @error is none and @printed_to < @file_size { :canceled } else { @error }
}

// What a core keeps from one piece to the next.
type Worker {
  file: read io.File,
  file_size: Size,
  sizes: Sizes,
  checker: Checker,
  buffer: List<u8> = [],
}

// As with an `io.Reader`, the file ends where it did when it was opened, and it's an error if it
// has become shorter.
fn Worker.fill_buffer(edit self, start: Size, end: Size) {
  claim every contents: List<u8> {
    if succeeds and io.holds(@file.name, contents) and start < end {
      end <= contents.size and @buffer[..end - start] == contents[start..end]
    }
  }

  size = end - start
  if @buffer.size < size { @buffer = List.filled(size.round_up(4096), u8(0)) }
  if @file.read_at(start, edit @buffer[..size]) < size { fail @file.error(:busy) }
}

// About how many bytes the report takes.
fn memory_of(report: Report) -> Size { report.text.size + 64 * report.damaged.size }

// Where a cut at `at` falls among a file's lines, which is just after the next LF.
spec fn line_cut(file: [u8], at: Int) -> Int {
  require 0 <= at <= file.size
  claim at <= result <= file.size

  if at == 0 { at } else { at + format.first_line_size(file[at..]) }
}

// The lines that belong to the piece from `start` to `end`.
spec fn lines_between(file: [u8], start: Int, end: Int) -> List<List<u8>> {
  if not (0 <= start <= end <= file.size) { return [] }
  from = line_cut(file, start)
  format.lines_of(file[from..max(from, line_cut(file, end))])
}

// Pieces that lie end to end have each of the file's lines exactly once, and in order.
pub proof fn pieces_have_each_line_once(file: [u8], start: Int, end: Int) {
  require 0 <= start <= end <= file.size
  claim lines_between(file, 0, 0).is_empty()
  claim lines_between(file, 0, start) + lines_between(file, start, end)
    == lines_between(file, 0, end)
  claim lines_between(file, 0, file.size) == format.lines_of(file)

  (middle, last) = (line_cut(file, start), line_cut(file, end))
  format.lines_join(file[..middle], file[middle..last])
}

// Whether the piece's report is on just its own lines of the file, checked against the plan.
spec fn Worker.has_reported(self, piece: Piece, contents: [u8]) -> Bool {
  @file_size <= contents.size
    and piece.report.lines() == lines_between(contents[..@file_size], piece.start, piece.end)
    and are_against(piece.report.checked, @checker.plan)
}

// Ends the piece early if its report gets long, as noise can make it 100 times the readings' size.
fn Worker.check(edit self, edit piece: Piece) {
  require piece.start < piece.end <= @file_size
  claim never uses files except [files.read]
  claim piece.start == old piece.start and piece.start < piece.end <= old piece.end
  claim every contents: List<u8> {
    if succeeds and io.holds(@file.name, contents) and contents.size >= @file_size {
      @has_reported(piece, contents)
    }
  }

  piece.report.clear()

  // A line that a block cuts off is read again with the next, so each has room for one more.
  var margin = @checker.plan.pattern_count * (@checker.plan.expected.size / 4 + 1) + 64
  var at = piece.start, is_mid_line = piece.start > 0
  spec is_first = piece.start == 0
  spec var skipped: List<u8> = []
  spec var checked: List<u8> = []
  while at <= piece.end {
    invariant at == piece.start + skipped.size + checked.size and at <= @file_size
    invariant is_mid_line == (not is_first and skipped.last() != '\n')
    invariant stay_within(is_first, piece.end - piece.start, skipped, checked)
      and format.is_line_start(checked, checked.size)
    invariant piece.report.lines() == format.lines_of(checked)
      and are_against(piece.report.checked, @checker.plan)

    // The end of the line before the piece is skipped, and all the rest so far has been checked.
    invariant every contents: List<u8> {
      if io.holds(@file.name, contents) and contents.size >= @file_size {
        skipped + checked == contents[piece.start..at]
      }
    }

    if memory_of(piece.report) > 2 * @sizes.report and at - 1 > piece.start {
      piece.end = at - 1
      break
    }

    block_end = min(min(at + @sizes.block, piece.end) + margin, @file_size)
    @fill_buffer(at, block_end)
    block = @buffer[..block_end - at]
    var used: Size = 0
    if is_mid_line {
      used = min(block.find_or_end('\n') + 1, block.size)
      is_mid_line = not block[..used].ends_with("\n")
      spec skipped = skipped + block[..used]
    }

    limit = piece.end + 1 - (at + used)
    if limit <= 0 { break }
    size = @checker.check_lines(block[used..], limit, edit piece.report)
    proof format.lines_join(checked, block[used..][..size])
    spec checked = checked + block[used..][..size]
    used += size
    prove stay_within(is_first, piece.end - piece.start, skipped, checked)
    if block_end == @file_size and at + used <= piece.end {
      if used < block.size {
        proof format.last_line(block[used..])
        proof format.lines_join(checked, block[used..])
        @checker.check_line(block[used..], edit piece.report)
        spec checked = checked + block[used..]
      }

      prove is_complete(is_first, piece.end - piece.start, skipped, checked, true)
      break
    }

    if used == 0 { margin = 2 * (block_end - at) }
    at += used
  }

  spec used_to = piece.start + skipped.size + checked.size
  prove piece.report.lines() == format.lines_of(checked)
    and are_against(piece.report.checked, @checker.plan)
  prove every contents: List<u8> {
    if io.holds(@file.name, contents) and contents.size >= @file_size {
      skipped + checked == contents[piece.start..used_to]
    }
  }

  prove every contents: List<u8> {
    if io.holds(@file.name, contents) and contents.size >= @file_size {
      @has_reported(piece, contents)
    }
  } by {
    piece_is_done(contents[..@file_size], piece.start, piece.end, skipped, checked)
  }
}

// The worse the cables, the longer their report, and so the smaller the next piece.
fn next_piece_size(sizes: Sizes, piece: Piece) -> Size {
  piece_size = piece.end - piece.start
  in_proportion = piece_size * (3 * sizes.report / 4) / max(memory_of(piece.report), 1)
  in_proportion.clamp(1, min(2 * piece_size, sizes.largest_piece))
}

fn Worker.work(edit self) {
  // A piece that's handed back has been checked, or else has an error.
  claim before Jobs.finish_check(piece, _) {
    piece.error is not none
      or last Worker.check(_, checked) returned _ and identical(checked, piece)
  }

  // A piece counts as printed only if its report has just been.
  claim before Batch.print_report(_, _) {
    Batch.print_report.calls.size == Jobs.finish_print.calls.size
  }

  claim before Jobs.finish_print(batch, piece) {
    Batch.print_report.calls.size == Jobs.finish_print.calls.size + 1
      and last Batch.print_report(printer, report) returned _
      and identical(printer, batch)
      and identical(report, piece.report)
  }

  var piece_size = @sizes.block
  while printed.wait_for_item(() => Jobs.next(piece_size)) is :ok(job) {
    match take job {
      :check(dealt) => {
        dealt_end = dealt.end
        var piece = dealt
        @check(edit piece) catch e { piece.error = e.reason }
        piece_size = next_piece_size(@sizes, piece)
        Jobs.finish_check(piece, dealt_end)
      }
      :print(lent, piece) => {
        var batch = lent
        batch.print_report(piece.report)
        Jobs.finish_print(batch, piece)
      }
      :stop => return
    }
  }
}

// Its room is reserved by the core that will free it, and with enough to spare that it seldom
// grows. Otherwise each core's heap is left with holes.
fn spare_report(sizes: Sizes) -> Report { Report(2 * sizes.report) }

// A core reads through one of `more_handles`, which are for the same file, if there are enough. If
// a read fails, the lines before it are still reported, and none after it.
pub fn check_on_every_core(
  edit batch: Batch,
  plan: Plan,
  wording: Wording,
  file: io.File,
  more_handles: [io.File],
  file_size: Size,
  core_count: Int,
  sizes: Sizes = Sizes {},
) {
  require 1 <= core_count <= 256
  proved require wording.is_for(plan)
  claim if succeeds { Dealer.reason_for_stopping returned none }

  dealer = Dealer {
    file_size,
    batch: replace(edit batch, Batch()),
    spare_reports: List.filled_by(2 * core_count, _ => spare_report(sizes)),
    undealt: [Span { start: 0, end: file_size }],
  }

  with Jobs = dealer {
    cores.each(core_count, core => {
      var worker = Worker {
        file: more_handles.get(core) else file,
        file_size,
        sizes,
        checker: Checker(plan, wording),
      }

      worker.work()
    })

    batch = Jobs.take_batch()
    if Jobs.reason_for_stopping() is some(reason) { fail file.error(reason) }
  }
}
