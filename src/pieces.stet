// Checks a large file on every core, a piece at a time, and prints the pieces' reports in order.
//
// `cores.fold` would do the dealing, but it makes new buffers for each piece, which took 5 MB more.
import cores
import io
import system { FsError }
import tasks
import ./batch { Batch }
import ./checker { Checker, Report, byte_order_mark }
import ./notes { Wording }
import ./plan { Plan }

// These only affect speed and memory. Tests make them small.
pub data Sizes {
  block: Int where it >= 1 = 128 << 10,   // A read this large stays in the core's cache.
  report: Int where it >= 1 = 128 << 10,  // Pieces are sized to give a report of at most this.
  largest_piece: Int where it >= 1 = 4 << 20,
}

// A piece has each line that follows an LF from `start` up to `end`. The first piece also has the
// first line.
data Piece { start: Size, end: Size, report: Report, error: FsError? = none }

data Span { start: Size, end: Size }

type Job = check(Piece) | print(Batch, Piece) | stop

// Deals out the pieces, and gives the batch to one core at a time, to print the next report.
type Dealer {
  file_size: Size,
  batch: Batch?,
  spare_reports: List<Report>,  // These limit how far checking gets ahead of printing.
  checked: List<Piece> = [],
  undealt: List<Span>,
  printed_to: Size = 0,
  error: FsError? = none,
}

locked port Jobs = Dealer { next, finish_check, finish_print, take_batch, reason_for_stopping }

const printed = tasks.Notify.new()

fn Dealer.next(edit self, piece_size: Size) -> Job? {
  if @printed_to == @file_size or @error is not none { return :stop }
  if @checked.find_where(piece => piece.start == @printed_to) is some(at) {
    return :print(try @batch.take(), @checked.swap_remove(at))
  }

  // The earliest goes first, or later pieces could take every report and wait for it forever.
  earliest = try @undealt.find_min_by(span => span.start)
  report = try @spare_reports.pop()
  span = @undealt.swap_remove(earliest)
  end = min(span.start + piece_size, span.end)
  if end < span.end { @undealt.push(Span { start: end, end: span.end }) }
  :check(Piece { start: span.start, end, report })
}

// This wakes nobody, since the caller's next job is to print the piece if it's due.
fn Dealer.finish_check(edit self, take piece: Piece, dealt_end: Size) {
  if piece.end < dealt_end { @undealt.push(Span { start: piece.end, end: dealt_end }) }
  @checked.push(piece)
}

fn Dealer.finish_print(edit self, take batch: Batch, take piece: Piece) {
  Piece { end, report, error, .. } = take piece
  (@batch, @printed_to, @error) = (some(batch), end, error)
  @spare_reports.push(report)
  printed.wake_all()
}

fn Dealer.take_batch(edit self) -> Batch {
  @batch.take() else panic("a core hands the batch back before it stops")
}

// Returns none if the whole file was reported on.
fn Dealer.reason_for_stopping(self) -> FsError? {
  if @error is none and @printed_to < @file_size { :canceled } else { @error }
}

// What a core keeps from one piece to the next.
type Worker {
  file: read io.File,
  first_line: Size,
  file_size: Size,
  sizes: Sizes,
  checker: Checker,
  buffer: List<u8> = [],
}

// As with an `io.Reader`, the file ends where it did when it was opened, and it's an error if it
// has become shorter.
fn Worker.fill_buffer(edit self, start: Size, end: Size) {
  size = end - start
  if @buffer.size < size { @buffer = List.filled(size.round_up(4096), u8(0)) }
  if @file.read_at(start, edit @buffer[..size]) < size { fail @file.error(:busy) }
}

// About how many bytes the report takes.
fn memory_of(report: Report) -> Size { report.text.size + 64 * report.damaged.size }

// Ends the piece early if its report gets long, as noise can make it 100 times the readings' size.
fn Worker.check(edit self, edit piece: Piece) {
  // A line that a block cuts off is read again with the next, so each has room for one more.
  var margin = @checker.plan.pattern_count * (@checker.plan.expected.size / 4 + 1) + 64
  var at = piece.start, is_mid_line = piece.start > @first_line
  while at <= piece.end {
    if memory_of(piece.report) > 2 * @sizes.report {
      piece.end = at - 1
      return
    }

    block_end = min(min(at + @sizes.block, piece.end) + margin, @file_size)
    @fill_buffer(at, block_end)
    block = @buffer[..block_end - at]
    var used: Size = 0
    if is_mid_line {
      used = min(block.find_or_end('\n') + 1, block.size)
      is_mid_line = not block[..used].ends_with("\n")
    }

    limit = piece.end + 1 - (at + used)
    if limit <= 0 { return }
    used += @checker.check_lines(block[used..], limit, edit piece.report)
    if block_end == @file_size and at + used <= piece.end {
      if used < block.size { @checker.check_line(block[used..], edit piece.report) }
      return
    }

    if used == 0 { margin = 2 * (block_end - at) }
    at += used
  }
}

// The worse the cables, the longer their report, and so the smaller the next piece.
fn next_piece_size(sizes: Sizes, piece: Piece) -> Size {
  piece_size = piece.end - piece.start
  in_proportion = piece_size * (3 * sizes.report / 4) / max(memory_of(piece.report), 1)
  in_proportion.clamp(1, min(2 * piece_size, sizes.largest_piece))
}

fn Worker.work(edit self) {
  var piece_size = @sizes.block
  while printed.wait_for_item(() => Jobs.next(piece_size)) is :ok(job) {
    match take job {
      :check(dealt) => {
        dealt_end = dealt.end
        var piece = dealt
        piece.report.clear()
        @check(edit piece) catch e { piece.error = e.reason }
        piece_size = next_piece_size(@sizes, piece)
        Jobs.finish_check(piece, dealt_end)
      }
      :print(lent, piece) => {
        var batch = lent
        batch.print_report(piece.report)
        Jobs.finish_print(batch, piece)
      }
      :stop => return
    }
  }
}

// Its room is reserved by the core that will free it, and with enough to spare that it seldom
// grows. Otherwise each core's heap is left with holes.
fn spare_report(sizes: Sizes) -> Report { Report(2 * sizes.report) }

// The handles are all for one file. If a read fails, the lines before it are still reported, and
// none after it.
pub fn check_file(
  edit batch: Batch,
  plan: Plan,
  wording: Wording,
  handles: [io.File],
  file_size: Size,
  core_count: Int,
  sizes: Sizes = Sizes {},
) {
  require 1 <= core_count <= 256, not handles.is_empty()

  file = handles[0]
  has_mark =
    file.read_exact(0, byte_order_mark.size) is some(bytes) and bytes == byte_order_mark.bytes
  first_line = if has_mark { min(byte_order_mark.size, file_size) } else { 0 }
  dealer = Dealer {
    file_size,
    batch: replace(edit batch, Batch()),
    spare_reports: List.filled_by(2 * core_count, _ => spare_report(sizes)),
    undealt: [Span { start: first_line, end: file_size }],
    printed_to: first_line,
  }

  with Jobs = dealer {
    cores.each(core_count, core => {
      var worker = Worker {
        file: handles[core % handles.size],
        first_line,
        file_size,
        sizes,
        checker: Checker(plan, wording),
      }

      worker.work()
    })

    batch = Jobs.take_batch()
    if Jobs.reason_for_stopping() is some(reason) { fail file.error(reason) }
  }
}
