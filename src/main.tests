// These tests run the real main on a simulated machine.
import codec
import sha256
import server/scenarios { CommandResult, run_command }
import ./samples

const flower = "Flower: arm 1 cw, string 3 ccw\n"

fn with_tool(scene: fn()) {
  scenarios.run(main, autostart: false, files: [("flower.txt", flower)], scene)
}

test "a routine comes from a file or from standard input" with scenarios {
  with_tool(() => {
    expected = CommandResult { stdout: sheet.text(samples.perform(flower)) }
    expect run_command("flower.txt") == expected
    expect run_command("-", input: flower) == expected
  })
}

test "a mistake in the routine exits with 1, and a missing file with 2" with scenarios {
  with_tool(() => {
    expect run_command("-", input: "\nA: arm 0, string 0") == CommandResult {
      exit_code: 1,
      stderr: "lights: line 2: the arm or the string has to turn\n",
    }

    expect run_command("-", input: "")
      == CommandResult { exit_code: 1, stderr: "lights: the routine lists no patterns\n" }
    scenarios.write_file("binary", [u8(255)])
    expect run_command("binary")
      == CommandResult { exit_code: 1, stderr: "lights: the routine isn't UTF-8 text\n" }
    expect run_command("x")
      == CommandResult { exit_code: 2, stderr: "lights: \"x\": no such file or folder\n" }
  })
}

test "a line that begins with # is a comment, even if it reads as a pattern" with scenarios {
  with_tool(() => {
    closer = "Closer: arm 1 ccw, string 3 cw\n"
    expect run_command("-", input: "#1 Opener: arm 1 cw, string 3 ccw\n{closer}")
      == CommandResult { stdout: sheet.text(samples.perform(closer)) }
  })
}

test "an ease that's too large or given twice is a mistake on its line" with scenarios {
  with_tool(() => {
    expect run_command("-", input: "tempo = 120\nease = 76\nSpin: arm 0, string 1 cw\n")
      == CommandResult {
        exit_code: 1,
        stderr: "lights: line 2: '76' isn't a whole number from 0 to 75\n",
      }

    twice =
      "ease = 0\nSpin: arm 0, string 1 cw, ease 0\nBloom: arm 1 cw, string 5 cw, ease 20, ease 20\n"
    expect run_command("-", input: twice)
      == CommandResult { exit_code: 1, stderr: "lights: line 3: ease is given twice\n" }
  })
}

test "a length that's too large or given twice is a mistake on its line" with scenarios {
  with_tool(() => {
    expect run_command("-", input: "tempo = 120\nlength = 1001\nSpin: arm 0, string 1 cw\n")
      == CommandResult {
        exit_code: 1,
        stderr: "lights: line 2: '1001' isn't a whole number from 1 to 1000\n",
      }

    expect run_command("-", input: "length = 64\nSpin: arm 0, string 1 cw\nlength = 64\n")
      == CommandResult { exit_code: 1, stderr: "lights: line 3: length is given twice\n" }
  })
}

test "a length that's too short is a mistake on its line, and nothing is saved" with scenarios {
  with_tool(() => {
    short = "Flower: arm 1 cw, string 3 ccw, 2 repeats\nlength = 11\ntempo = 120\n"
    expect run_command("- -o a.svg", input: short) == CommandResult {
      exit_code: 1,
      stderr: "lights: line 2: the length is too short: these patterns need at least 12 counts\n",
    }

    expect scenarios.read_file("a.svg") is none
  })
}

test "a length with no time to settle is too short" with scenarios {
  with_tool(() => {
    short = """
      tempo = 120
      ease = 75
      velocity limit = 1
      length = 7
      Fast: arm 0, string 3 cw, 1 count, 8 repeats
      Last: arm 0, string 2 cw, 1 count
      """
    expect run_command("-", input: short) == CommandResult {
      exit_code: 1,
      stderr: "lights: line 4: the length is too short: these patterns need at least 8 counts\n",
    }
  })
}

test "--out saves the picture, but never over the routine or for a bad one" with scenarios {
  with_tool(() => {
    expect run_command("flower.txt -o a.svg").stdout == sheet.text(samples.perform(flower))
    expect run_command("- -o a.svg", input: "nonsense").exit_code == 1
    expect scenarios.read_file("a.svg") == picture.draw(samples.perform(flower))

    expect run_command("flower.txt -o ./flower.txt").exit_code == 2
    expect scenarios.read_file("flower.txt") == flower
  })
}

// If you change the picture on purpose, look at it in a browser before you replace this digest.
test "a routine's saved picture stays the same, byte for byte" with scenarios {
  with_tool(() => {
    scenarios.write_file("set.txt", samples.out_of_order)
    expect run_command("set.txt -o set.svg")
      == CommandResult { stdout: sheet.text(samples.perform(samples.out_of_order)) }
    saved = scenarios.read_file("set.svg") else panic("the picture is saved")
    expect codec.hex(sha256.sha256(saved))
      == "d2763c7a5c404d90848b833586c4660be503d3f4d3c068489db725f42fe8a82b"
  })
}

test "refusing to overwrite the routine says so, and prints no sheet" with scenarios {
  with_tool(() => {
    scenarios.write_file("set.txt", samples.out_of_order)
    refused = run_command("set.txt --out ./set.txt")
    expect refused.exit_code == 2 and refused.stdout == "" and refused.stderr.contains("overwrite")
    expect scenarios.read_file("set.txt") == samples.out_of_order
  })
}

test "whatever fails, the picture is the old one or the new one" with scenarios {
  with_tool(() => {
    scenarios.write_file("a.svg", "old")
    scenarios.check_all_or_nothing("flower.txt -o a.svg")
  })
}
