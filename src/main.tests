// These tests run the real main on a simulated machine.
import server/scenarios { CommandResult, run_command, write_file }

const small_wiring = "from,to,door,name\n1,1,7,lock\n2,2,7,sensor\n3,4,2,lock\n"

fn with_tool(scene: fn()) {
  scenarios.run(main, autostart: false, files: [("wiring.csv", small_wiring)], scene)
}

fn refused(message: Str) -> CommandResult {
  CommandResult { exit_code: 2, stderr: "cablecheck: {message}\n" }
}

test "patterns are printed in hexadecimal" with scenarios {
  with_tool(() => {
    expect run_command("patterns wiring.csv") == CommandResult { stdout: "80\n40\n20\n" }
  })
}

test "a missing or wrong wiring list is refused" with scenarios {
  with_tool(() => {
    write_file("twice.csv", small_wiring + "4,4,2,lamp\n")
    expect run_command("patterns none.csv") == refused("none.csv: no such file or folder")
    expect run_command("patterns twice.csv")
      == refused("twice.csv: to: pin 4 already has a wire, on line 5")
  })
}
