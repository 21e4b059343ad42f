// These tests run the real main on a simulated machine.
import codec
import random { Rng }
import server/scenarios { CommandResult, run_command, write_file }
import ./fixtures { example_wiring, spliced_wiring, three_door_wiring }
import ./plain_batch
import ./samples

const three_wire_list = "from,to,door,name\n1,1,7,lock\n2,2,7,sensor\n3,4,2,lock\n"

const example_readings: Str = embed "../examples/readings.txt"

const spliced_example_readings: Str = embed "../examples/spliced_readings.txt"

fn with_tool(scene: fn()) {
  scenarios.run(main, autostart: false, files: [("wiring.csv", three_wire_list)], scene)
}

fn refused(message: Str) -> CommandResult {
  CommandResult { exit_code: 2, stderr: "cablecheck: {message}\n" }
}

fn expect_failed(wiring_text: Str, readings: Str, report: Str) {
  with_tool(() => {
    write_file("wiring.csv", wiring_text)
    expect run_command("check wiring.csv", input: readings)
      == CommandResult { exit_code: 1, stdout: "{report}\n" }
  })
}

fn expect_plain_report(edit rng: Rng, wiring_text: Str) {
  plan = Plan(wiring.parse(wiring_text))
  monday = samples.any_recording(edit rng, plan, rng.below(40))
  friday = samples.any_recording(edit rng, plan, rng.below(10))
  with_tool(() => {
    write_file("wiring.csv", wiring_text)
    write_file("monday", monday)
    write_file("friday", friday)
    expect run_command("check wiring.csv monday friday monday")
      == plain_batch.check(plan, [("monday", monday), ("friday", friday), ("monday", monday)])
  })
}

// The examples in README.md

test "the example in README.md" with scenarios {
  with_tool(() => {
    write_file("wiring.csv", example_wiring)
    write_file("readings.txt", example_readings)

    // Testers and old recordings depend on these, so a list's patterns must never change.
    expect run_command("patterns wiring.csv").stdout == "fe48\nf130\n8fa0\n49d0\n2498\n1268\n"
    expect run_command("check wiring.csv readings.txt") == CommandResult {
      exit_code: 1,
      stdout: """
        LK-101: pass
        LK-102: FAIL
          door 2 lock (pin 5): crossed. Move this wire to door 2 sensor (pin 6).
          door 2 sensor (pin 6): crossed. Move this wire to door 2 lock (pin 5).
        LK-103: FAIL
          door 1 lamp (pin 3): broken. Repair the wire from controller pin 3.
          door 3 lamp (pin 11): shorted to door 4 lock (pin 13).
          door 4 lock (pin 13): shorted to door 3 lamp (pin 11).
        LK-104: FAIL
          door 2 lock (pin 5): crossed. Move this wire to door 2 sensor (pin 6).
          door 2 sensor (pin 6): crossed. Move this wire to door 2 lock (pin 5).
          door 4 sensor (pin 14): cause uncertain (expected 011001, saw 001001). It may be a loose contact, a weak short or a fault in the tester.
        LK-105: pass

        5 tested, 2 passed, 3 failed
        Recurring faults:
          2 cables, crossed: door 2 lock (pin 5) and door 2 sensor (pin 6)

        """,
    }
  })
}

test "the silent door in README.md" with scenarios {
  expect_failed(
    example_wiring,
    "LK-106 e089 e046 80e4 406a 2023 008d\n",
    """
      LK-106: FAIL
        door 2: broken. All 3 wires are open, so check its plug and its branch.

      1 tested, 0 passed, 1 failed
      No recurring faults.
      """,
  )
}

test "the spliced example in README.md" with scenarios {
  expect_failed(spliced_wiring, spliced_example_readings, """
    LK-201: pass
    LK-202: FAIL
      door 2 ground (pin 7): broken. Repair the leg from splice S2.
    LK-203: FAIL
      splice S2: shorted to door 2 lock (pin 5).
      door 2 lock (pin 5): shorted to splice S2.
    LK-204: FAIL
      door 3 supply (pin 10): crossed. Move this wire to door 3 ground (pin 11).
      door 3 ground (pin 11): crossed. Move this wire to door 3 supply (pin 10).
    LK-205: FAIL
      splice S2: shorted to door 2 lock (pin 5).
      door 2 lock (pin 5): shorted to splice S2.

    5 tested, 1 passed, 4 failed
    Recurring faults:
      2 cables, shorted: splice S2 and door 2 lock (pin 5)
    """)
}

// Wiring lists and patterns

test "patterns are printed in hexadecimal" with scenarios {
  with_tool(() => {
    expect run_command("patterns wiring.csv") == CommandResult { stdout: "80\n40\n20\n" }
  })
}

test "a missing or wrong wiring list is refused" with scenarios {
  with_tool(() => {
    write_file("twice.csv", three_wire_list + "4,4,2,lamp\n")
    expect run_command("patterns none.csv") == refused("none.csv: no such file or folder")
    expect run_command("patterns twice.csv")
      == refused("twice.csv: to: pin 4 already has a wire, on line 5")
  })
}

test "a pin past the highest number is refused" with scenarios {
  with_tool(() => {
    write_file("wiring.csv", "from,to,door,name\n1,12870,1,lock\n2,12871,1,lamp\n")
    expect run_command("patterns wiring.csv")
      == refused("wiring.csv: to: must be from 1 to 12870, on line 3")
  })
}

test "a spliced list has patterns, unless its rows disagree" with scenarios {
  with_tool(() => {
    write_file("wiring.csv", spliced_wiring)
    expect run_command("patterns wiring.csv") == CommandResult { stdout: "e0\n98\n50\n28\n" }

    start = "from,to,door,name,splice\n1,1,1,ground,S2\n"
    write_file("wiring.csv", start + "1,2,2,ground,S2\n1,3,2,lock,\n")
    expect run_command("patterns wiring.csv")
      == refused("wiring.csv: from: pin 1 already has a wire, on line 4")

    write_file("wiring.csv", start + "2,2,2,ground,S2\n")
    expect run_command("patterns wiring.csv")
      == refused("wiring.csv: splice: S2 already comes from pin 1, on line 3")
  })
}

test "a label that no other row has is an ordinary wire" with scenarios {
  wiring_text = "from,to,door,name,Splice\n1,1,1,lock,S1\n2,2,1,ground,S2\n2,3,2,ground, S2 \n"
  expect_failed(
    wiring_text,
    "A 80 60\nB 00 60\nC 80 40\n",
    """
      A: pass
      B: FAIL
        door 1 lock (pin 1): broken. Repair the wire from controller pin 1.
      C: FAIL
        door 2 ground (pin 3): broken. Repair the leg from splice S2.

      3 tested, 1 passed, 2 failed
      No recurring faults.
      """,
  )
}

// Line breaks in a wiring list

test "ditto marks in the wiring list don't leave a wire untested" with scenarios {
  with_tool(() => {
    write_file("ditto.csv", "from,to,door,name\n1,1,7,lock\n2,2,8,\"\n3,3,9,\"\n")

    // Nothing arrives at door 9.
    expect run_command("check ditto.csv", input: "A 80 40\n")
      == refused("ditto.csv: a quoted cell holds a line break, on line 3")
  })
}

test "both commands refuse a row that has a line break, even in an ignored column" with scenarios {
  (wiring_text, line) = each(
    (
      """
        from,to,door,name,colour,gauge
        1,1,1,lock,red,22
        2,2,2,lamp,",24
        3,3,3,",","
        4,4,4,lock,blue,22
        """,
      3,
    ),
    (
      """
        from,to,door,name,note
        1,1,1,lock,x
        2,2,8,lock,"
        3,3,9,"
        4,4,9,lamp,y
        """,
      3,
    ),
    (
      """
        from,to,door,name,"wire
        colour"
        1,1,1,lock,red
        2,2,1,lamp,"blue
        and white"
        3,3,2,lock,red
        """,
      4,
    ),
  )
  with_tool(() => {
    write_file("wiring.csv", "{wiring_text}\n")
    expect run_command("{each("check", "patterns")} wiring.csv", input: "A 80 40 10\n")
      == refused("wiring.csv: a quoted cell holds a line break, on line {line}")
  })
}

test "a wrapped heading is accepted, and so are quoted cells on one line" with scenarios {
  expect_failed(
    "from,to,door,name,\"wire\ncolour\"\r\n"
      + "1,1,1,\"lock, left\",red\r\n"
      + "2,2,2,\"6\"\" lead\",\"blue\"\r\n",
    "A 80 40\nB 00 40\nC 80 00\n",
    """
      A: pass
      B: FAIL
        door 1 lock, left (pin 1): broken. Repair the wire from controller pin 1.
      C: FAIL
        door 2 6" lead (pin 2): broken. Repair the wire from controller pin 2.

      3 tested, 1 passed, 2 failed
      No recurring faults.
      """,
  )
}

test "a wrapped heading is refused if a later heading has a digit" with scenarios {
  with_tool(() => {
    write_file(
      "wiring.csv",
      "from,to,door,name,\"wire\ncolour\",mm2\n1,1,1,lock,red,1\n2,2,1,lamp,blue,1\n",
    )
    expect run_command("patterns wiring.csv")
      == refused("wiring.csv: a quoted cell takes in the next row, on line 1")
  })
}

test "a lone CR in a quoted heading is part of that heading" with scenarios {
  with_tool(() => {
    write_file(
      "wiring.csv",
      "\u{feff}Name;\"Wire\rcolour\";TO;Door;From\r\n"
        + "lamp;red;2;1;9\r\nlock;blue;1;1;2\r\nground;black;3;;4\r\n",
    )
    expect run_command("patterns wiring.csv") == CommandResult { stdout: "4000\n1000\n0080\n" }
  })
}

// Passing and failing

test "a good cable passes" with scenarios {
  with_tool(() => {
    expect run_command("check wiring.csv", input: "\nA 80 40 10\r\n")
      == CommandResult { stdout: "A: pass\n\n1 tested, 1 passed, 0 failed\n" }
  })
}

test "readings may have any case, blanks and line endings" with scenarios {
  with_tool(() => {
    write_file("wiring.csv", example_wiring)
    recording = "\u{feff}LK-1 EE89 E846 86E4 446A 2223 088D\r\n\r\n"
      + "  LK-2\tee89\te846  86e4 446a 2223 088d \n"
      + "\u{feff}Nº3 ee89 e846 86e4 446a 2223 088d"
    expect run_command("check wiring.csv", input: recording) == CommandResult {
      stdout: "LK-1: pass\nLK-2: pass\nNº3: pass\n\n3 tested, 3 passed, 0 failed\n",
    }
  })
}

test "any one wrong bit fails a cable, even on an unused pin" with scenarios {
  with_tool(() => {
    for bit in 0..24 {
      var bytes: List<u8> = [0x80, 0x40, 0x10]
      bytes[bit / 8] ^= u8(1) << (bit % 8)
      words = bytes.map(byte => codec.hex([byte])).join(" ")
      ran = run_command("check wiring.csv", input: "A {words}")
      expect ran.exit_code == 1 and ran.stdout.starts_with("A: FAIL\n")
    }
  })
}

// Damaged recordings

test "damaged input is reported, and the rest is still checked" with scenarios {
  with_tool(() => {
    write_file("monday", "A 80 40\nB 80 40 10\n")
    write_file("friday", "C 80 40 10\n\nD 80 40 1")
    expect run_command("check wiring.csv monday lost friday") == CommandResult {
      exit_code: 2,
      stdout: "B: pass\nC: pass\n\n2 tested, 2 passed, 0 failed\nINCOMPLETE: 3 errors in the input\n",
      stderr: """
        cablecheck: monday: expected 3 readings after the serial number, but found 2, on line 1
        cablecheck: lost: no such file or folder
        cablecheck: friday: expected 2 digits in reading 3, but found 1, on line 3

        """,
    }
  })
}

test "an empty recording isn't a pass" with scenarios {
  with_tool(() => {
    expect run_command("check wiring.csv", input: " \n") == CommandResult {
      exit_code: 2,
      stdout: "\n0 tested, 0 passed, 0 failed\nINCOMPLETE: 1 error in the input\n",
      stderr: "cablecheck: standard input: there are no readings\n",
    }
  })
}

test "a serial number that can't be seen isn't a pass" with scenarios {
  with_tool(() => {
    expect run_command("check wiring.csv", input: "\u{200b} 80 40 10\n") == CommandResult {
      exit_code: 2,
      stdout: "\n0 tested, 0 passed, 0 failed\nINCOMPLETE: 1 error in the input\n",
      stderr: "cablecheck: standard input: the serial number isn't printable text, on line 1\n",
    }
  })
}

test "a failing disk never gives a verdict on part of the input" with scenarios {
  set_time_limit(120s)
  with_tool(() => {
    // Only the last line is bad, and it takes several reads to get there.
    write_file("monday", "A 80 40 10\n")
    write_file("friday", "B 80 40 10\n".repeat(1500) + "C 40 80 10\n")
    whole = run_command("check wiring.csv monday friday")
    expect whole.exit_code == 1

    ran = simulate(only: [:error], () => run_command("check wiring.csv monday friday"))

    // Writes can fail too, so the report may stop short, and a message may be lost.
    match ran.exit_code {
      1 => expect ran == whole
      101 => expect whole.stdout.starts_with(ran.stdout)
      else => expect ran.exit_code == 2
    }
  })
}

// Shorts and crossings

test "shorts of three pins, and shorts to an unused pin" with scenarios {
  expect_failed(
    example_wiring,
    """
      A ee89 e846 e6e4 e46a e223 088d
      B fe89 f846 86e4 446a 3223 088d
      C fe89 f846 86e4 446a 3223 088d
      D eeb9 e846 86f4 44fa 22b3 08bd
      """,
    """
      A: FAIL
        door 1 lock (pin 1): shorted to door 1 sensor (pin 2) and door 1 lamp (pin 3).
        door 1 sensor (pin 2): shorted to door 1 lock (pin 1) and door 1 lamp (pin 3).
        door 1 lamp (pin 3): shorted to door 1 lock (pin 1) and door 1 sensor (pin 2).
      B: FAIL
        unused pin 4: shorted to door 1 lamp (pin 3).
      C: FAIL
        unused pin 4: shorted to door 1 lamp (pin 3).
      D: FAIL
        door 3 lock (pin 9): shorted to door 3 lamp (pin 11) and unused pin 12.
        door 3 lamp (pin 11): shorted to door 3 lock (pin 9) and unused pin 12.
        unused pin 12: shorted to door 3 lock (pin 9) and door 3 lamp (pin 11).

      4 tested, 0 passed, 4 failed
      Recurring faults:
        2 cables, shorted: door 1 lamp (pin 3) and unused pin 4
      """,
  )
}

test "wires that have moved round, or onto another pin" with scenarios {
  expect_failed(
    example_wiring,
    """
      A ee89 e246 8ce4 486a 2423 028d
      B ee89 e846 06e4 c46a 2223 088d
      C e189 e046 81e4 406a 2123 008d
      """,
    """
      A: FAIL
        door 2 lock (pin 5): crossed. Move this wire to door 2 sensor (pin 6).
        door 2 sensor (pin 6): crossed. Move this wire to door 2 lamp (pin 7).
        door 2 lamp (pin 7): crossed. Move this wire to door 2 lock (pin 5).
      B: FAIL
        door 1 lock (pin 1): cause uncertain (expected 111000, saw 110100). It shares the signal for door 1 sensor (pin 2), which may be a short with a break or a crossing.
      C: FAIL
        door 2 lock (pin 5): broken. Repair the wire from controller pin 4.
        door 2 sensor (pin 6): broken. Repair the wire from controller pin 5.
        door 2 lamp (pin 7): crossed. Its wire is on unused pin 8.
        unused pin 8: crossed. Move this wire to door 2 lamp (pin 7).

      3 tested, 0 passed, 3 failed
      No recurring faults.
      """,
  )
}

// Faults on splices

test "broken legs, a silent splice and a dead cable" with scenarios {
  expect_failed(
    spliced_wiring,
    """
      LK-1 8880 e660 4c40 22a0
      LK-2 8880 e460 4c40 20a0
      LK-3 0880 6440 4c40 2080
      LK-4 8880 8440 0c40 0080
      LK-4 8880 c440 4c40 0080
      LK-5 0000 0000 0000 0000
      """,
    """
      LK-1: pass
      LK-2: FAIL
        door 2 ground (pin 7): broken. Repair the leg from splice S2.
      LK-3: FAIL
        door 1 lock (pin 1): broken. Repair the wire from controller pin 1.
        door 2 ground (pin 7): broken. Repair the leg from splice S2.
        door 3 ground (pin 11): broken. Repair the leg from splice S2.
      LK-4: FAIL
        splice S2: cause uncertain (expected 0101, saw 0000). Every leg reads the same. Check the splice and its wire from controller pin 5.
        door 1 supply (pin 2): broken. Repair the leg from splice S1.
      LK-4: FAIL
        splice S2: cause uncertain (expected 0101, saw 0000). Every leg reads the same. Check the splice and its wire from controller pin 5.
      LK-5: FAIL
        every door: cause uncertain. No signal arrives anywhere, so the cable may be unplugged or cut through.

      6 tested, 1 passed, 5 failed
      Recurring faults:
        2 cables, broken: door 2 ground (pin 7)
      """,
  )
}

test "shorts on a whole splice" with scenarios {
  expect_failed(
    spliced_wiring,
    """
      LK-1 aaa0 ee60 6e60 2aa0
      LK-2 aaa0 ee60 6e60 2aa0
      LK-3 8880 e660 6e60 66e0
      LK-4 8880 f660 4c40 32a0
      """,
    """
      LK-1: FAIL
        splice S2: shorted to door 2 lock (pin 5).
        door 2 lock (pin 5): shorted to splice S2.
      LK-2: FAIL
        splice S2: shorted to door 2 lock (pin 5).
        door 2 lock (pin 5): shorted to splice S2.
      LK-3: FAIL
        splice S1: shorted to splice S2.
        splice S2: shorted to splice S1.
      LK-4: FAIL
        unused pin 4: shorted to splice S2.

      4 tested, 0 passed, 4 failed
      Recurring faults:
        2 cables, shorted: splice S2 and door 2 lock (pin 5)
      """,
  )
}

test "legs that are crossed with other wires" with scenarios {
  expect_failed(
    spliced_wiring,
    """
      LK-1 0a80 e660 4c40 a0a0
      LK-2 8880 e660 2c20 42c0
      LK-3 2220 ecc0 4640 88a0
      LK-4 8880 e660 4c20 22c0
      LK-5 8880 e660 4c40 22a0
      """,
    """
      LK-1: FAIL
        door 1 lock (pin 1): crossed. Move this wire to door 2 ground (pin 7).
        door 2 ground (pin 7): crossed. Move this wire to door 1 lock (pin 1).
      LK-2: FAIL
        door 1 supply (pin 2): crossed. Move this wire to door 1 ground (pin 3).
        door 1 ground (pin 3): crossed. Move this wire to door 1 supply (pin 2).
        door 3 supply (pin 10): crossed. Move this wire to door 3 ground (pin 11).
        door 3 ground (pin 11): crossed. Move this wire to door 3 supply (pin 10).
      LK-3: FAIL
        door 1 lock (pin 1): crossed. Move this wire to door 1 ground (pin 3).
        door 1 ground (pin 3): crossed. Move this wire to door 1 lock (pin 1).
        door 2 lock (pin 5): crossed. Move this wire to door 2 ground (pin 7).
        door 2 ground (pin 7): crossed. Move this wire to door 2 lock (pin 5).
        door 3 lock (pin 9): crossed. Move this wire to door 3 ground (pin 11).
        door 3 ground (pin 11): crossed. Move this wire to door 3 lock (pin 9).
      LK-4: FAIL
        door 3 supply (pin 10): crossed. Move this wire to door 3 ground (pin 11).
        door 3 ground (pin 11): crossed. Move this wire to door 3 supply (pin 10).
      LK-5: pass

      5 tested, 1 passed, 4 failed
      Recurring faults:
        2 cables, crossed: door 3 supply (pin 10) and door 3 ground (pin 11)
      """,
  )
}

test "splices whose cause is uncertain" with scenarios {
  expect_failed(
    spliced_wiring,
    """
      LK-1 8880 e560 4c40 21a0
      LK-2 2aa0 e660 4c40 8080
      LK-3 8880 e660 2a20 44c0
      """,
    """
      LK-1: FAIL
        door 2 ground (pin 7): cause uncertain (expected 0101, saw 0000). Its wire may be broken, or part of a short. Check unused pin 8.
        unused pin 8: cause uncertain (expected 0000, saw 0101). It shares the signal for splice S2, which may be a short with a break or a crossing.
      LK-2: FAIL
        splice S2: cause uncertain (expected 0101, saw 1100). Every leg reads the same. Check the splice and its wire from controller pin 5.
        door 1 lock (pin 1): cause uncertain (expected 1100, saw 0101). It shares the signal for splice S2, which may be a short with a break or a crossing.
      LK-3: FAIL
        splice S1: cause uncertain (expected 0110, saw 0101). Every leg reads the same. Check the splice and its wire from controller pin 4.
        splice S2: cause uncertain (expected 0101, saw 0110). Every leg reads the same. Check the splice and its wire from controller pin 5.

      3 tested, 0 passed, 3 failed
      Recurring faults:
        2 cables, cause uncertain: splice S2
      """,
  )
}

// Silent doors

test "a silent door gets one note, unless the whole cable is dead" with scenarios {
  expect_failed(
    three_door_wiring,
    """
      LK-1 e800 8440 4680 2220 08e0
      LK-2 e000 8040 4080 2020 00e0
      LK-3 e800 8400 4600 2220 0820
      LK-4 0000 0000 0000 0000 0000
      """,
    """
      LK-1: pass
      LK-2: FAIL
        door 2: broken. All 3 wires are open, so check its plug and its branch.
      LK-3: FAIL
        door 3 lock (pin 9): broken. Repair the wire from controller pin 7.
        door 3 sensor (pin 10): broken. Repair the wire from controller pin 8.
      LK-4: FAIL
        every door: cause uncertain. No signal arrives anywhere, so the cable may be unplugged or cut through.

      4 tested, 1 passed, 3 failed
      No recurring faults.
      """,
  )
}

test "a door's note stands where its pins' notes would have" with scenarios {
  expect_failed(
    three_door_wiring,
    "LK-1 e000 4040 8080 2000 00c0\n",
    """
      LK-1: FAIL
        door 1 lock (pin 1): crossed. Move this wire to door 1 sensor (pin 2).
        door 1 sensor (pin 2): crossed. Move this wire to door 1 lock (pin 1).
        door 2: broken. All 3 wires are open, so check its plug and its branch.
        door 3 lamp (pin 11): broken. Repair the wire from controller pin 9.

      1 tested, 0 passed, 1 failed
      No recurring faults.
      """,
  )
}

test "a door's pins needn't be neighbors, but one row or a blank door isn't enough" with scenarios {
  expect_failed(
    """
      from,to,door,name
      1,1,10,lock
      2,2,0,lock
      3,3,4,lock
      4,4,,earth
      5,5,10,sensor
      6,6,0,sensor
      7,7,,screen
      8,8,7,lock
      """,
    "LK-1 00 01 00 00 01\n",
    """
      LK-1: FAIL
        door 0: broken. All 2 wires are open, so check its plug and its branch.
        door 4 lock (pin 3): broken. Repair the wire from controller pin 3.
        door 10: broken. All 2 wires are open, so check its plug and its branch.
        earth (pin 4): broken. Repair the wire from controller pin 4.
        screen (pin 7): broken. Repair the wire from controller pin 7.

      1 tested, 0 passed, 1 failed
      No recurring faults.
      """,
  )
}

test "a silent door's legs are among its wires" with scenarios {
  expect_failed(
    spliced_wiring,
    """
      LK-1 8080 e060 4040 20a0
      LK-2 0800 0600 0c00 0200
      LK-3 8080 e460 4440 20a0
      """,
    """
      LK-1: FAIL
        door 2: broken. All 3 wires are open, so check its plug and its branch.
      LK-2: FAIL
        door 1: broken. All 3 wires are open, so check its plug and its branch.
        door 3: broken. All 3 wires are open, so check its plug and its branch.
      LK-3: FAIL
        door 2 lock (pin 5): broken. Repair the wire from controller pin 2.
        door 2 ground (pin 7): broken. Repair the leg from splice S2.

      3 tested, 0 passed, 3 failed
      Recurring faults:
        2 cables, broken: door 2 lock (pin 5)
        2 cables, broken: door 2 ground (pin 7)
      """,
  )
}

test "a door with a leg of a silent splice keeps its pins' notes" with scenarios {
  expect_failed(
    """
      from,to,door,name,splice
      1,1,1,lock,
      5,2,1,ground,S1
      2,3,2,lock,
      5,4,2,ground,S1
      3,5,3,lock,
      4,6,3,sensor,
      6,7,4,lock,
      7,8,4,sensor,
      """,
    "LK-1 20 00 23 02 01\n",
    """
      LK-1: FAIL
        splice S1: cause uncertain (expected 01100, saw 00000). Every leg reads the same. Check the splice and its wire from controller pin 5.
        door 1 lock (pin 1): broken. Repair the wire from controller pin 1.
        door 3: broken. All 2 wires are open, so check its plug and its branch.

      1 tested, 0 passed, 1 failed
      No recurring faults.
      """,
  )
}

// The advice in uncertain notes

test "a signature that no wire is sent points to the patterns" with scenarios {
  expect_failed(
    example_wiring,
    """
      A e846 ee89 86e4 446a 2223 088d
      B ee89 e846 86e4 546a 3223 188d
      C eaa9 e846 86ec 446a 222b 08ad
      """,
    """
      A: FAIL
        door 2 sensor (pin 6): crossed. Move this wire to door 3 sensor (pin 10).
        door 2 lamp (pin 7): cause uncertain (expected 101010, saw 011010). No wire is sent this signature, so check that the tester has this list's patterns, in order, before any repair.
        door 3 lock (pin 9): crossed. Move this wire to door 4 sensor (pin 14).
        door 3 sensor (pin 10): crossed. Move this wire to door 2 sensor (pin 6).
        door 4 lock (pin 13): cause uncertain (expected 100101, saw 010101). No wire is sent this signature, so check that the tester has this list's patterns, in order, before any repair.
        door 4 sensor (pin 14): crossed. Move this wire to door 3 lock (pin 9).
        door 4 lamp (pin 15): cause uncertain (expected 010110, saw 100110). No wire is sent this signature, so check that the tester has this list's patterns, in order, before any repair.
        ground (pin 16): cause uncertain (expected 100011, saw 010011). No wire is sent this signature, so check that the tester has this list's patterns, in order, before any repair.
      B: FAIL
        unused pin 4: cause uncertain (expected 000000, saw 000111). No wire is sent this signature, so check that the tester has this list's patterns, in order, before any repair.
      C: FAIL
        door 2 sensor (pin 6): cause uncertain (expected 101100, saw 001100). It may be a loose contact, a weak short or a fault in the tester.
        door 3 lamp (pin 11): cause uncertain (expected 001110, saw 101111). It reads as a short, but several sets of faults may fit. Check door 3 lamp (pin 11), door 4 lock (pin 13) and door 2 sensor (pin 6).
        door 4 lock (pin 13): cause uncertain (expected 100101, saw 101111). It reads as a short, but several sets of faults may fit. Check door 3 lamp (pin 11), door 4 lock (pin 13) and door 2 sensor (pin 6).

      3 tested, 0 passed, 3 failed
      Recurring faults:
        2 cables, cause uncertain: door 4 lock (pin 13)
      """,
  )
}

test "a short's note names the pins that read like it before the silent ones" with scenarios {
  expect_failed(
    example_wiring,
    "A 000f 000e 000e 000e 000f 000f\n",
    """
      A: FAIL
        door 1 lock (pin 1): cause uncertain (expected 111000, saw 000000). Its wire may be broken, or part of a short. Check door 4 lock (pin 13).
        door 1 sensor (pin 2): cause uncertain (expected 110100, saw 000000). Its wire may be broken, or part of a short. Check door 4 lock (pin 13).
        door 1 lamp (pin 3): cause uncertain (expected 110010, saw 000000). Its wire may be broken, or part of a short. Check door 4 lock (pin 13).
        door 2 lock (pin 5): cause uncertain (expected 110001, saw 000000). Its wire may be broken, or part of a short. Check door 4 lock (pin 13).
        door 2 sensor (pin 6): cause uncertain (expected 101100, saw 000000). Its wire may be broken, or part of a short. Check door 4 lock (pin 13).
        door 2 lamp (pin 7): cause uncertain (expected 101010, saw 000000). Its wire may be broken, or part of a short. Check door 4 lock (pin 13).
        door 3 lock (pin 9): cause uncertain (expected 101001, saw 000000). Its wire may be broken, or part of a short. Check door 4 lock (pin 13).
        door 3 sensor (pin 10): cause uncertain (expected 011100, saw 000000). Its wire may be broken, or part of a short. Check door 4 lock (pin 13).
        door 3 lamp (pin 11): cause uncertain (expected 001110, saw 000000). Its wire may be broken, or part of a short. Check door 4 lock (pin 13).
        door 4 lock (pin 13): cause uncertain (expected 100101, saw 111111). It reads as a short, but several sets of faults may fit. Check door 4 lock (pin 13), door 4 sensor (pin 14), door 4 lamp (pin 15), door 1 lock (pin 1), door 1 sensor (pin 2), door 1 lamp (pin 3), door 2 lock (pin 5), door 2 sensor (pin 6) and 4 more.
        door 4 sensor (pin 14): cause uncertain (expected 011001, saw 111111). It reads as a short, but several sets of faults may fit. Check door 4 lock (pin 13), door 4 sensor (pin 14), door 4 lamp (pin 15), door 1 lock (pin 1), door 1 sensor (pin 2), door 1 lamp (pin 3), door 2 lock (pin 5), door 2 sensor (pin 6) and 4 more.
        door 4 lamp (pin 15): cause uncertain (expected 010110, saw 111111). It reads as a short, but several sets of faults may fit. Check door 4 lock (pin 13), door 4 sensor (pin 14), door 4 lamp (pin 15), door 1 lock (pin 1), door 1 sensor (pin 2), door 1 lamp (pin 3), door 2 lock (pin 5), door 2 sensor (pin 6) and 4 more.

      1 tested, 0 passed, 1 failed
      No recurring faults.
      """,
  )
}

test "a short's note only names a splice first if it reads the same" with scenarios {
  expect_failed(
    spliced_wiring,
    """
      A 8880 aa20 8800 22a0
      B 2aa0 6e60 6e60 2aa0
      """,
    """
      A: FAIL
        splice S1: cause uncertain (expected 0110, saw 0000). Every leg reads the same. Check the splice and its wire from controller pin 4.
        door 1 lock (pin 1): cause uncertain (expected 1100, saw 1110). It reads as a short, but several sets of faults may fit. Check door 1 lock (pin 1), door 2 lock (pin 5) and splice S1.
        door 2 lock (pin 5): cause uncertain (expected 1010, saw 1110). It reads as a short, but several sets of faults may fit. Check door 1 lock (pin 1), door 2 lock (pin 5) and splice S1.
      B: FAIL
        splice S2: cause uncertain (expected 0101, saw 1111). Every leg reads the same. Check the splice and its wire from controller pin 5.
        door 1 lock (pin 1): cause uncertain (expected 1100, saw 0000). Its wire may be broken, or part of a short. Check splice S2.
        door 2 lock (pin 5): cause uncertain (expected 1010, saw 1111). It reads as a short, but several sets of faults may fit. Check splice S2, door 2 lock (pin 5) and door 1 lock (pin 1).

      2 tested, 0 passed, 2 failed
      Recurring faults:
        2 cables, cause uncertain: door 1 lock (pin 1)
        2 cables, cause uncertain: door 2 lock (pin 5)
      """,
  )
}

test "only a leg's note says that its own wire may be on another pin" with scenarios {
  expect_failed(
    spliced_wiring,
    """
      B 8480 ea60 4640 28a0
      C 0880 0e60 0440 02a0
      """,
    """
      B: FAIL
        door 2 lock (pin 5): cause uncertain (expected 1010, saw 0101). It shares the signal for splice S2, which may be a short with a break or a crossing.
        door 2 supply (pin 6): cause uncertain (expected 0110, saw 1010). It has the wire for door 2 lock (pin 5), and its own may be broken, loose, shorted or on another pin.
        door 2 ground (pin 7): cause uncertain (expected 0101, saw 0110). It shares the signal for splice S1, which may be a short with a break or a crossing.
      C: FAIL
        door 1 lock (pin 1): crossed. Its wire is on door 2 lock (pin 5).
        door 1 supply (pin 2): broken. Repair the leg from splice S1.
        door 1 ground (pin 3): broken. Repair the leg from splice S2.
        door 2 lock (pin 5): cause uncertain (expected 1010, saw 1100). It has the wire for door 1 lock (pin 1), and its own may be broken, loose or shorted.

      2 tested, 0 passed, 2 failed
      Recurring faults:
        2 cables, cause uncertain: door 2 lock (pin 5)
      """,
  )
}

// Recurring faults

test "faults recur across recordings, even if some are damaged, lost or empty" with scenarios {
  with_tool(() => {
    (good, no_ground) = ("ee89 e846 86e4 446a 2223 088d", "ee88 e846 86e4 446a 2222 088c")
    write_file("wiring.csv", example_wiring)
    write_file("monday.txt", "A {no_ground}\nB ee89 e846\nC {good}\n")
    write_file("empty.txt", "\n")
    write_file("friday.txt", "D {no_ground}\nE ee89 e846 86e4 446a 2223 088g\n")
    ran = run_command("check wiring.csv monday.txt lost.txt empty.txt friday.txt")
    expect ran == CommandResult {
      exit_code: 2,
      stdout: """
        A: FAIL
          ground (pin 16): broken. Repair the wire from controller pin 13.
        C: pass
        D: FAIL
          ground (pin 16): broken. Repair the wire from controller pin 13.

        3 tested, 1 passed, 2 failed
        Recurring faults:
          2 cables, broken: ground (pin 16)
        INCOMPLETE: 4 errors in the input

        """,
      stderr: """
        cablecheck: monday.txt: expected 6 readings after the serial number, but found 2, on line 2
        cablecheck: lost.txt: no such file or folder
        cablecheck: empty.txt: there are no readings
        cablecheck: friday.txt: a reading isn't hexadecimal, on line 2

        """,
    }
  })
}

test "a retest doesn't recur when recordings with byte order marks are joined" with scenarios {
  with_tool(() => {
    recording = "\u{feff}A 40 80 10\r\n"
    write_file("monday", recording)
    joined = run_command("check wiring.csv", input: recording + recording)
    expect joined.stdout.ends_with("\n2 tested, 0 passed, 2 failed\nNo recurring faults.\n")
    expect joined == run_command("check wiring.csv monday monday")
  })
}

test "serial numbers that differ in case are two cables, even if they're dead" with scenarios {
  expect_failed(
    example_wiring,
    """
      LK-102 0000 0000 0000 0000 0000 0000
      lk-102 0000 0000 0000 0000 0000 0000
      LK-102 ee89 e846 86e4 446a 2223 088d
      lk-102 ee89 e846 86e4 446a 2223 088d
      """,
    """
      LK-102: FAIL
        every door: cause uncertain. No signal arrives anywhere, so the cable may be unplugged or cut through.
      lk-102: FAIL
        every door: cause uncertain. No signal arrives anywhere, so the cable may be unplugged or cut through.
      LK-102: pass
      lk-102: pass

      4 tested, 2 passed, 2 failed
      Recurring faults:
        2 cables, cause uncertain: every door
      """,
  )
}

test "a silent door's faults recur by pin" with scenarios {
  expect_failed(
    three_door_wiring,
    """
      LK-1 e000 8040 4080 2020 00e0
      LK-1 e000 8040 4080 2020 00e0
      LK-2 e000 8000 4000 2000 0000
      LK-3 e800 8040 4280 2220 08e0
      """,
    """
      LK-1: FAIL
        door 2: broken. All 3 wires are open, so check its plug and its branch.
      LK-1: FAIL
        door 2: broken. All 3 wires are open, so check its plug and its branch.
      LK-2: FAIL
        door 2: broken. All 3 wires are open, so check its plug and its branch.
        door 3: broken. All 3 wires are open, so check its plug and its branch.
      LK-3: FAIL
        door 2 sensor (pin 6): broken. Repair the wire from controller pin 5.

      4 tested, 0 passed, 4 failed
      Recurring faults:
        3 cables, broken: door 2 sensor (pin 6)
        2 cables, broken: door 2 lock (pin 5)
        2 cables, broken: door 2 lamp (pin 7)
      """,
  )
}

// Whole reports on generated recordings

test "the report is the plain version's" (seed: u32, size: u8) with scenarios {
  set_time_limit(120s)
  var rng = random.new(seed)
  wiring_text = samples.any_wiring(edit rng, 1 + rng.below(2 + 2 * Int(size)))
  expect_plain_report(edit rng, wiring_text)
}

test "the report on spliced cables is the plain version's" (seed: u32, size: u8) with scenarios {
  set_time_limit(120s)
  var rng = random.new(seed)
  wiring_text = samples.any_spliced_wiring(edit rng, 2 + rng.below(8 + size / 4))
  expect_plain_report(edit rng, wiring_text)
}
