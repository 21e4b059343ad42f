import random
import server/scenarios { CommandResult, run_command }
import ./plain_batch
import ./samples
import ./wiring

// Checks the file "readings" as main would if it were large. It was `lost` bytes longer when it was
// opened.
fn check_in_pieces(plan: Plan, core_count: Int, sizes: Sizes, lost: Size = 0) -> u8 {
  wording = Wording(plan)
  var batch = Batch()
  batch.start_recording("readings")
  {
    (file, again) = (io.open("readings"), io.open("readings"))
    size = file.size() + lost
    check_on_every_core(edit batch, plan, wording, file, [again], size, core_count, sizes)
    batch.finish_recording()
  } catch e {
    batch.report_input_error("{e.unquoted()}")
  }

  outcome = batch.outcome()
  batch.print_summary(wording)
  outcome.exit_code
}

fn with_recording(plan: Plan, recording: [u8], core_count: Int, sizes: Sizes, scene: fn()) {
  scenarios.run(
    () => check_in_pieces(plan, core_count, sizes),
    autostart: false,
    files: [("readings", recording)],
    scene,
  )
}

test "the report is the plain version's, however the file is cut" (seed: u32) with scenarios {
  set_time_limit(120s)
  var rng = random.new(seed)
  plan = Plan(wiring.parse(samples.any_wiring(edit rng, 1 + rng.below(40))))
  recording = samples.any_recording(edit rng, plan, rng.below(30))
  sizes = Sizes {
    block: 1 + rng.below(200),
    report: 1 + rng.below(4000),
    largest_piece: 1 + rng.below(600),
  }

  with_recording(plan, recording, 1 + rng.below(4), sizes, () => {
    expect run_command("") == plain_batch.check(plan, [("readings", recording)])
  })
}

const two_wire_list = "from,to,door,name\n1,1,7,lock\n2,2,7,sensor\n"

test "a piece may begin at any byte, and a line may span many" with scenarios {
  plan = Plan(wiring.parse(two_wire_list))
  size = each(1, 2, 3, 7)
  lines = "A 80 40\r\n\n\u{feff}B 40 80\nC{" ".repeat(300)}80 40\nD 80\nE 40 80"
  recording = each("", "\u{feff}") + each("", "\n", lines, lines + "\n")
  with_recording(plan, recording, 2, Sizes { block: size, largest_piece: size }, () => {
    expect run_command("") == plain_batch.check(plan, [("readings", recording)])
  })
}

fn numbered_cables(count: Size) -> Text {
  List.filled_by(count, at => "C{at % 5} {["80 40", "40 80", "00 40"][at % 3]}\n").join("")
}

test "the report is in order, whichever core is first" with scenarios {
  set_time_limit(120s)
  plan = Plan(wiring.parse(two_wire_list))
  recording = numbered_cables(12)
  with_recording(plan, recording, 3, Sizes { block: 10, largest_piece: 10 }, () => {
    expect simulate(only: [], () => run_command(""))
      == plain_batch.check(plan, [("readings", recording)])
  })
}

test "a file that has become shorter is reported on up to there, and isn't a pass" with scenarios {
  plan = Plan(wiring.parse(two_wire_list))
  sizes = Sizes { block: 8, largest_piece: 8 }
  files: List<(Str, [u8])> = [("readings", "A 80 40\n".repeat(12).bytes)]
  scenarios.run(
    () => check_in_pieces(plan, 3, sizes, lost: 1000),
    autostart: false,
    files: files,
    () => {
      // Each read takes in 70 bytes after its piece, so the fourth piece's is the first to fall
      // short.
      expect simulate(only: [], () => run_command("")) == CommandResult {
        exit_code: 2,
        stdout: "A: pass\n".repeat(4)
          + "\n4 tested, 4 passed, 0 failed\nINCOMPLETE: 1 error in the input\n",
        stderr: "cablecheck: readings: it's busy\n",
      }
    },
  )
}

test "a piece with a long report is cut short, and its rest is still checked once" with scenarios {
  set_time_limit(120s)
  plan = Plan(wiring.parse(two_wire_list))
  recording = "A 80 40\n".repeat(100) + numbered_cables(60)
  with_recording(plan, recording, 3, Sizes { block: 20, report: 150 }, () => {
    expect simulate(only: [], () => run_command(""))
      == plain_batch.check(plan, [("readings", recording)])
  })
}

fn report_until_error(count: Size) -> Text {
  List.filled_by(count, at => "C{at}: pass\n").join("")
    + "\n{count} tested, {count} passed, 0 failed\nINCOMPLETE: 1 error in the input\n"
}

test "a read that fails on any core ends the report there, and isn't a pass" with scenarios {
  set_time_limit(120s)
  plan = Plan(wiring.parse(two_wire_list))
  recording = List.filled_by(20, at => "C{at} 80 40\n").join("")
  whole = plain_batch.check(plan, [("readings", recording)])
  with_recording(plan, recording, 3, Sizes { block: 10, largest_piece: 30 }, () => {
    ran = simulate(only: [:error], () => run_command(""))

    // Writes can fail too, so the report may stop short. The runtime then turns a 0 into 101.
    match ran.exit_code {
      0 => expect ran == whole
      101 => expect whole.stdout.starts_with(ran.stdout)
      else => expect ran.exit_code == 2
        and any count in 0..=20 { report_until_error(count).starts_with(ran.stdout) }
    }
  })
}
