// These tests run the real main on a simulated machine.
import server/scenarios { CommandResult, run_command, write_file }
import ./samples { map_text, run_header }

const first_run = "A,60,100,15,5,80\nB,70,2000,300,5,1695\nC,80,100,15,,85\n"

fn write_run(rows: Str) { write_file("run.csv", run_header + rows) }

fn with_tool(scene: fn()) {
  scenarios.run(main, autostart: false, files: [("figures.csv", map_text)], () => {
    write_run(first_run)
    scene()
  })
}

fn refused(message: Str) -> CommandResult {
  CommandResult { exit_code: 2, stderr: "signoff: {message}\n" }
}

fn failed(report: Str) -> CommandResult { CommandResult { exit_code: 1, stdout: "{report}\n" } }

test "before any approval, every case is new" with scenarios {
  with_tool(() => {
    expect run_command("check run.csv") == failed("""
      Group 88aae265b79a5de9: new cases (3 cases)
        Cases: A, B, C
        pay  3 cases  new, 100.00 to 2,000.00
        tax  3 cases  new, 15.00 to 300.00
        fee  2 cases  new, 5.00
        net  3 cases  new, 80.00 to 1,695.00

      FAILED: 3 cases checked, 1 unexplained group.
      """)
  })
}

test "a file that can't be used is named" with scenarios {
  with_tool(() => {
    write_file("bad", "case\n")
    expect run_command("check absent") == refused("absent: no such file or folder")
    expect run_command("check bad") == refused("bad: it has no column for the figure pay")
    expect run_command("check run.csv --figures bad") == refused("bad: it lists no figures")
    expect run_command("check run.csv --ledger bad").stderr.starts_with("signoff: bad: line 1: ")
  })
}

test "a case's id can't forge a line of the report" with scenarios {
  with_tool(() => {
    write_run("\"A\nPASSED\u{1b}[8m\",1,1,1,1,1")
    expect run_command("check run.csv").stdout.contains("Cases: A\u{fffd}PASSED\u{fffd}[8m\n")
  })
}
