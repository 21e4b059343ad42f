// Reads the wiring list, which says how a good cable is connected.
import csv
import printf
import ./signatures { max_wires }

// Pins are numbered separately at the two ends of the cable.
pub type Pin = Int where it >= 1

// A reading is padded to whole bytes, so it can have a few more pins than a list may name.
pub type ListedPin = Int where 1 <= it <= max_wires, "must be from 1 to 12870"
pub type Door = Int where it >= 0, "can't be negative"

// One row of the list, which is an ordinary wire or one leg of a splice.
pub data Wire {
  from: ListedPin,  // The tester drives this pin, at the controller end.
  to: ListedPin,    // The tester reads this pin, at the door end.
  door: Door?,      // A wire such as a common ground has none.
  name: Text,
  splice: Text = "",  // Rows with the same label are the legs of one wire.
}

Wire is csv.Csv

pub type WiringError =
  | no_wires
  | row_in_headings(line: Int)
  | line_break(line: Int)
  | reused_pin(line: Int, column: Text, pin: Pin)
  | reused_label(line: Int, label: Text, from: Pin)

pub WiringError is Shown {
  fn text(self) -> Text {
    match self {
      :no_wires => "the wiring list has no wires"
      :row_in_headings(line) => "a quoted cell takes in the next row, on line {line}"
      :line_break(line) => "a quoted cell holds a line break, on line {line}"
      :reused_pin(line, column, pin) => "{column}: pin {pin} already has a wire, on line {line}"
      :reused_label(line, label, from) => "splice: {printf.replace_control_chars(label)} already comes from pin {from}, on line {line}"
    }
  }
}

pub spec fn are_spliced(a: Wire, b: Wire) -> Bool {
  not a.splice.is_empty() and a.splice == b.splice
}

// No two rows end on the same pin, and two start on the same pin just if they're spliced.
pub spec fn only_splices_share_pins(wires: [Wire]) -> Bool {
  every i in 0..wires.size {
    every j in 0..i {
      wires[j].to != wires[i].to
        and (wires[j].from == wires[i].from) == are_spliced(wires[j], wires[i])
    }
  }
}

fn column_name(heading: Str) -> Text { heading.trim().lower_ascii() }

fn has_headings(text: Str, separator: csv.Separator) -> Bool {
  rows = csv.named_reader(text, separator) catch _ { return false }
  names = rows.names.map(heading => column_name(heading))
  ["from", "to", "door", "name"].all(wanted => names.has(wanted))
}

const separators: List<csv.Separator> = [',', ';', '\t', '|']

// If none of them gives the headings, the list will be refused, and a guess serves to say why.
fn find_separator(text: Str) -> csv.Separator {
  separators.first_where(separator => has_headings(text, separator)) else csv.guess_separator(text)
}

// A row has to be one line. Stray quotes on two lines, such as ditto marks, make valid CSV in which
// the rows between them are one cell, and that can't be told from a cell that's wrapped on purpose.
fn next_row(edit rows: csv.Reader) -> Bool {
  has_row = rows.next() catch e {
    // A mistake below the row's first line comes after a line break, which is reported instead.
    if e.line > rows.line { fail WiringError.line_break(rows.line) }
    fail e
  }

  if has_row and rows.row.any(cell => cell.has('\n') or cell.has('\r')) {
    fail WiringError.line_break(rows.line)
  }

  has_row
}

// A heading may be wrapped, but a row that's taken in brings its pin numbers with it.
fn headings_hide_a_row(headings: [Text]) -> Bool {
  headings.join("").cut('\n') is (_, some(rest)) and rest.bytes.any(byte => byte.is_digit())
}

// Returns the wires in the order of their controller pins, so that sorting the list's rows doesn't
// change the patterns.
pub fn parse(text: Str) -> List<Wire> {
  claim if succeeds { not result.is_empty() and only_splices_share_pins(result) }

  separator = find_separator(text)
  var rows = csv.named_reader(text, separator)
  if headings_hide_a_row(rows.names) { fail WiringError.row_in_headings(rows.line) }
  rows.rename_columns(heading => column_name(heading))

  var wires = List<Wire>(), from_pins = Set<Pin>(), to_pins = Set<Pin>()
  var from_by_label = Map<Text, Pin>()
  while next_row(edit rows) {
    invariant only_splices_share_pins(wires)
    invariant every earlier in wires { from_pins.has(earlier.from) and to_pins.has(earlier.to) }
    invariant every earlier in wires {
      earlier.splice.is_empty() or from_by_label.get(earlier.splice) == earlier.from
    }

    invariant every label, from in from_by_label {
      not label.is_empty()
        and any earlier in wires { earlier.from == from and earlier.splice == label }
    }

    wire = rows.decode<Wire>(csv.RecordOptions { trim_cells: true, allow_missing: ["splice"] })
    if from_by_label.get(wire.splice) is some(from) {
      if from != wire.from { fail WiringError.reused_label(rows.line, wire.splice, from) }
    } else {
      if from_pins.has(wire.from) { fail WiringError.reused_pin(rows.line, "from", wire.from) }
      if not wire.splice.is_empty() { from_by_label[wire.splice] = wire.from }
    }

    if to_pins.has(wire.to) { fail WiringError.reused_pin(rows.line, "to", wire.to) }
    from_pins.add(wire.from)
    to_pins.add(wire.to)
    wires.push(wire)
  }

  if wires.is_empty() { fail WiringError.no_wires }
  wires.sort_by(wire => wire.from)
  wires
}
