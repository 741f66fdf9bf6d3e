// These tests run the real main on a simulated machine.
import server/scenarios { CommandResult, run_command, write_file }
import ./helpers { standard_particles }

const tables = "--names names.csv --particles particles.csv"
const held_up = "josa: nothing was written: supply the unknown readings with --readings\n"

fn with_tool(scene: fn()) {
  scenarios.run(
    main,
    autostart: false,
    files: [
      ("names.csv", "old,new\n회관,센터\n공방,청년HUB\n"),
      ("particles.csv", standard_particles),
      ("readings.csv", "written,reading\nHUB,허브\n"),
    ],
    scene,
  )
}

fn refusal(message: Str) -> CommandResult {
  CommandResult { exit_code: 2, stderr: "josa: {message}\n" }
}

test "rewrites standard input" with scenarios {
  with_tool(() => {
    expect run_command("{tables} --readings readings.csv", input: "회관과 ‘공방’을\n")
      == CommandResult { stdout: "센터와 ‘청년HUB’를\n" }
  })
}

test "an unknown reading is reported in place of any output" with scenarios {
  with_tool(() => {
    warning = "stdin:2:2: unknown reading: the form of 을 depends on how \"청년HUB\" is read\n"
    expect run_command(tables, input: "회관과\n‘공방’을\n")
      == CommandResult { exit_code: 1, stderr: warning + held_up }
  })
}

test "bad input is refused" with scenarios {
  with_tool(() => {
    expect run_command("--names names.csv").exit_code == 2
    expect run_command("{tables} --readings x") == refusal("\"x\": no such file or folder")
    expect run_command(tables, input: [0xc8, 0xb8, 0xb0, 0xfc])
      == refusal("standard input isn't UTF-8")
    write_file("names.csv", "old,new\n회관,\n")
    expect run_command(tables) == refusal("names.csv:2: a name is missing")
  })
}
