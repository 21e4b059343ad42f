import unicode
import ./fixtures { straight_cable }
import ./samples

// Returns what's found in `line`, when `before` was checked first.
fn report_after(plan: Plan, before: [u8], line: [u8]) -> (List<u8>, List<LineError>, Size) {
  wording = Wording(plan)
  var checker = Checker(plan, wording), report = Report()
  checker.check_line(before, edit report)
  report.clear()
  checked = checker.check_lines(line, line.size, edit report)
  (report.text, report.damaged.map(damaged => damaged.error), checked)
}

test "a cable that passed changes nothing for a line that's almost the same" {
  set_time_limit(120s)
  plan = straight_cable(each(3, 20, 70, 130))
  good = concat(["A-1", samples.recorded(plan.expected, plan.pattern_count), each("\n", "\r\n")])
  for at in 0..good.size {
    for byte in [good[at] ^ 1, good[at] | 0x80, ' ', '\n', 0x7f] {
      var line = copy good
      line[at] = byte
      expect report_after(plan, good, line) == report_after(plan, "", line)
    }

    expect report_after(plan, good, good[at..]) == report_after(plan, "", good[at..])
    expect report_after(plan, good, good[..at]) == report_after(plan, "", good[..at])
  }
}

test "a last line that passed doesn't pass a longer one in the next recording" {
  expect report_after(straight_cable(2), "A 80 40", "B 80 401\n").1 == [:wrong_length(2, 3, 2)]
}

test "a character that can't be seen never makes a different serial number" {
  set_time_limit(120s)
  plan = straight_cable(2)
  (before, after) = each(("", "AB"), ("A", "B"), ("AB", ""))
  ranges = unicode.property_ranges(each("White_Space", "Default_Ignorable_Code_Point"))
    else panic("Unicode has these properties")
  wording = Wording(plan)
  var checker = Checker(plan, wording), report = Report()
  for range in ranges.chunks(2) {
    for code in range[0]..=range[1] {
      unseen = Char.of(u32(code)) else panic("they're all characters")
      report.clear()
      checker.check_line("{before}{unseen}{after} 80 40\n", edit report)
      expect report.text == "AB: pass\n".bytes or report.damaged.size == 1
    }
  }
}
