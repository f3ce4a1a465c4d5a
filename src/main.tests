// These tests run the real main on a simulated machine.
import server/scenarios { CommandResult, run_command, write_file }
import ./samples { example, example_with_rounds }

const example_report: [u8] = embed "../examples/alder-street.report.txt"
const example_letters: [u8] = embed "../examples/alder-street.letters.txt"

// Runs a test's commands on a machine that has the example in case.json.
fn with_tool(scene: fn()) {
  scenarios.run(main, autostart: false, () => {
    write_file("case.json", example)
    scene()
  })
}

test "the example's report" with scenarios {
  with_tool(() => {
    expect run_command("report case.json") == CommandResult { stdout: example_report.utf8_lossy() }
  })
}

test "the example's letters" with scenarios {
  with_tool(() => {
    expect run_command("letters case.json")
      == CommandResult { stdout: example_letters.utf8_lossy() }
  })
}

test "one tenant's letter can be picked by name, and names nobody else" with scenarios {
  with_tool(() => {
    names = ["Luis", "Maria", "Dana", "Wei", "Sam"]
    surnames = ["alvarez", "alvarez", "brooks", "chen", "okafor"]
    for i, page in example_letters.utf8_lossy().split('\u{c}').list() {
      letter = run_command("letters case.json --tenant '{names[i]} {surnames[i]}'").stdout
      expect letter == page
      expect names.filter(name => letter.contains(name)) == [names[i]]
    }

    expect run_command("letters case.json --tenant Pat")
      == CommandResult { exit_code: 2, stderr: "settle: no tenant is named Pat\n" }
  })
}

test "a letter says when expenses were cut" with scenarios {
  with_tool(() => {
    write_file("case.json", example.replace("850.00", "85000.00"))
    letter = run_command("letters case.json --tenant 'Maria Alvarez'").stdout
    expect letter.contains("Your award from the settlement is $11,000.00.")
    expect letter.contains("These could not be repaid in full")
  })
}

test "the report points out cut expenses and a mistyped apartment" with scenarios {
  with_tool(() => {
    edited =
      example.replace("850.00", "85000.00").replace(`"apartment": "3C"`, `"apartment": "3-C"`)
    write_file("case.json", edited)
    report = run_command("report case.json").stdout
    expect report.contains("$11,000.00  $11,000.00      $0.00  at cap, expenses cut\n")
    expect report.contains("- Apartment 3C has outages, but nobody claims to have lived there.\n")
    expect report.contains(
      "- Apartment 3-C has tenants, but no outages between the plan's dates.\n"
    )
  })
}

test "unaffordable minimums are reported, and nothing else is printed" with scenarios {
  with_tool(() => {
    write_file("case.json", example.replace("1000.00", "5000.00"))
    expect run_command(each("report case.json", "letters case.json")) == CommandResult {
      exit_code: 1,
      stderr: "settle: The fund can't afford the minimum awards. Raising everyone to the minimum "
        + "takes $23,965.30, and only $22,965.30 is left after expenses.\n"
        + "settle: Nothing has been awarded.\n",
    }
  })
}

test "a file that can't be read, or a wrong command, exits with 2" with scenarios {
  with_tool(() => {
    expect run_command("report x")
      == CommandResult { exit_code: 2, stderr: "settle: \"x\": no such file or folder\n" }

    write_file("case.json", example.replace("24000", "-24000"))
    expect run_command("report case.json") == CommandResult {
      exit_code: 2,
      stderr: "settle: line 4: \"plan.fund\": can't be negative\n",
    }

    write_file("case.json", example.replace("12000.00,", "12000.00,,"))
    expect run_command("report case.json").stderr.starts_with("settle: line 6: must be JSON")

    write_file("case.json", example.replace("contested", "contestd"))
    expect run_command("report case.json").stderr
      == "settle: \"claims[3]\": line 33: contestd isn't allowed here. Did you mean contested?\n"
    expect run_command("pay case.json").exit_code == 2
  })
}

test "the report points out each look-alike that moves money in the example" with scenarios {
  with_tool(() => {
    for (before, after, kind, labels) in [
      ("MARIA ALVAREZ", "María Alvarez", "tenants", `"Maria Alvarez", "María Alvarez"`),
      ("Sam Okafor", "Chen, Wei", "tenants", `"Wei Chen", "Chen, Wei"`),
      (
        `Luis Alvarez", "household": "Alvarez`,
        `Luis Alvarez", "household": "Álvarez`,
        "households",
        `"Alvarez", "Álvarez"`,
      ),
      (
        `R-1", "amount": 850.00, "description": "Motel"`,
        `R1", "amount": 850.00, "description": "Motel"`,
        "receipts",
        `"R-1", "R1"`,
      ),
    ] {
      write_file("case.json", example.replace(before, after))
      outcome = run_command("report case.json")
      expect outcome.exit_code == 0
      expect outcome.stdout.lines().filter(line => line.contains("look alike"))
        == ["- These {kind} look alike, but were counted separately: {labels}."]
    }
  })
}

fn add_rounds(rounds: Str) { write_file("case.json", example_with_rounds(rounds)) }

test "both commands give the last round, or the one that --round names" with scenarios {
  with_tool(() => {
    add_rounds(`[{"rejected": ["C-4"]}]`)
    report = run_command("report case.json")
    letters = run_command("letters case.json")
    expect report.stdout.lines()[1] == "Round 2"
    expect letters.stdout.split('\u{c}').map(page => Text(page.lines()[3]))
      == ["Dear Dana Brooks,", "Dear Wei Chen,"]

    add_rounds(`[{"rejected": ["C-4"]}, {}]`)
    expect run_command("report case.json").stdout.lines()[1] == "Round 3"
    expect run_command("letters case.json") == CommandResult {}
    expect run_command("report case.json --round 2") == report
    expect run_command("letters case.json --round 2") == letters
    expect run_command("report case.json --round 1").stdout == example_report.utf8_lossy()
    expect run_command("letters case.json --round 1").stdout == example_letters.utf8_lossy()
  })
}

test "a round that the case doesn't have exits with 2" with scenarios {
  with_tool(() => {
    command = each("report", "letters")
    expect run_command("{command} case.json --round 1").exit_code == 0
    expect run_command("{command} case.json --round 2").exit_code == 2

    add_rounds(`[{"upheld": ["C-4"]}]`)
    for number in [-1, 0, 3] {
      expect run_command("{command} case.json --round {number}") == CommandResult {
        exit_code: 2,
        stderr: "settle: there's no round {number}: the last is round 2\n",
      }
    }
  })
}

test "--tenant exits with 2 for a tenant who has no letter in that round" with scenarios {
  with_tool(() => {
    add_rounds(`[{"upheld": ["C-4"]}]`)
    expect run_command("letters case.json --tenant 'wei chen'").stdout.contains(
      "Your claim C-4 was upheld.\n\n    Paid before       $0.00\n    This payment  $2,780.12\n"
    )
    expect run_command("letters case.json --tenant 'Dana Brooks'")
      == CommandResult { exit_code: 2, stderr: "settle: round 2 has no letter for Dana Brooks\n" }
    expect run_command("letters case.json --tenant 'Dana Brooks' --round 1").exit_code == 0
  })
}

test "--tenant exits with 2 for a tenant whose payment is skipped" with scenarios {
  with_tool(() => {
    add_rounds(`[{"rejected": ["C-4"], "smallest_payment": 2780.13}, {}]`)
    expect run_command("letters case.json --tenant 'Dana Brooks' --round 2")
      == CommandResult { exit_code: 2, stderr: "settle: round 2 has no letter for Dana Brooks\n" }
    expect run_command("letters case.json --tenant 'Dana Brooks'").stdout
      .contains("This payment  $2,780.12\n")
  })
}

test "a negative smallest payment exits with 2" with scenarios {
  with_tool(() => {
    add_rounds(`[{"rejected": ["C-4"], "smallest_payment": -5}]`)
    outcome = run_command("report case.json")
    expect outcome.exit_code == 2 and outcome.stdout == ""
    expect outcome.stderr.ends_with("\"later_rounds[0].smallest_payment\": can't be negative\n")
  })
}

test "a wrong decision refuses the case, whichever round is asked for" with scenarios {
  with_tool(() => {
    add_rounds(`[{"upheld": ["C-4"]}, {"rejected": ["C-3"]}]`)
    expect run_command("{each("report", "letters")} case.json {each("", "--round 1")}")
      == CommandResult {
        exit_code: 1,
        stderr: "settle: Round 3 decides claim C-3, which isn't contested.\nsettle: Nothing has been awarded.\n",
      }
  })
}

test "a case is refused if a rejected claim has a copy that was never contested" with scenarios {
  with_tool(() => {
    ending = `
      , {
        "id": "C-7", "tenant": "Wei Chen", "household": "Chen",
        "tenancies": [{ "apartment": "2B", "from": "2025-02-01", "to": "2025-08-31" }],
        "expenses": [{ "receipt": "R-2", "amount": 120.50, "description": "Space heater" }]
      }], "later_rounds": [{"rejected": ["C-4"]}]}
      `
    write_file("case.json", example.replace("\n  ]\n}", ending))
    expect run_command("{each("report", "letters")} case.json {each("", "--round 1")}")
      == CommandResult {
        exit_code: 1,
        stderr: "settle: Round 2 rejects claim C-4, but the same tenant's claim C-7 has a day or a "
          + "receipt in common with it, and was never contested. Mark C-7 contested too, and decide "
          + "it in that round or a later one.\nsettle: Nothing has been awarded.\n",
      }
  })
}
