// These tests run the real main, and the real Python, on a simulated disk. This file covers the
// command line, and end_to_end/ has a file for each kind of advice.
import server/scenarios { CommandResult, run_command, write_file }

const example_script: [u8] = embed "../example/calibrate.py"
const example_settings: [u8] = embed "../example/settings.json"
const example_report: [u8] = embed "../example/report.txt"

pub fn with_tool(scene: fn()) {
  scenarios.run(
    main,
    autostart: false,
    files: [
      ("example/calibrate.py", example_script),
      ("example/settings.json", example_settings),
      ("small.py", "for i in range(2):\n  v = 'µ' and a\n"),
      ("large.py", "for i in items:\n  v = a * b\n"),
    ],
    scene,
  )
}

// What a run prints for these scripts, each with its path. It has to succeed with no complaint.
pub fn report_on_all(scripts: [(Str, Str)], settings: Str? = none, explains: Bool = false) -> Text {
  var printed = ""
  with_tool(() => {
    var command = if explains { "--explain" } else { "" }
    if settings is some(text) {
      write_file("s.json", text)
      command += " -s s.json"
    }

    for (path, script) in scripts {
      write_file(path, script)
      command += " {path}"
    }

    result = run_command(command)
    expect result.exit_code == 0 and result.stderr == ""
    printed = result.stdout
  })

  printed
}

pub fn report_on(path: Str, script: Str, settings: Str? = none, explains: Bool = false) -> Text {
  report_on_all([(path, script)], settings, explains)
}

pub const numpy_settings = `
  {
    "loops": {"n": 100},
    "pure": {
      "numpy.median": {"cost": 5000, "returns": "number"},
      "numpy.mean": {"cost": 1000, "returns": "number"},
      "numpy.percentile": {"cost": 2000, "returns": "number"},
      "numpy.apply_along_axis": {"cost": 5000, "returns": "array"},
      "numpy.fromfile": {"cost": 1000, "returns": "array"},
      "numpy.load": {"cost": 3000, "returns": "array"},
      "numpy.loadtxt": {"cost": 2000, "returns": "array"}
    }
  }
  `

test "the README's first example prints example/report.txt" with scenarios {
  with_tool(() => {
    result = run_command("--settings example/settings.json example/calibrate.py")
    expect result.exit_code == 0 and result.stdout.bytes == example_report
  })
}

test "several scripts are ranked together, each once, and guesses are listed" with scenarios {
  with_tool(() => {
    expect run_command("small.py large.py small.py").stdout == """
      #1 large.py:2:7: a * b
         Saves about 9 operations.
         Move it out of 1 loop, to just before `for i in items` on line 1.

      #2 small.py:2:7: 'µ' and a
         Saves about 1 operation.
         Move it out of 1 loop, to just before `for i in range(2)` on line 1.

      The settings give no size for these loops, so 10 passes were assumed:
         large.py:1: for i in items

      """
  })
}

test "a script that can't be read is named, and the others are still examined" with scenarios {
  with_tool(() => {
    write_file("bad.py", "\nprint 'old'")
    result = run_command("bad.py large.py")
    expect result.exit_code == 1 and result.stdout.starts_with("#1 large.py")
    expect result.stderr.starts_with("hoist: bad.py:2: Missing parentheses")
    expect run_command("lost.py")
      == CommandResult { exit_code: 1, stderr: "hoist: lost.py: no such file or folder\n" }
  })
}

test "wrong settings or options stop it before any advice" with scenarios {
  with_tool(() => {
    write_file("s.json", `{"loops": {"x": 0}}`)
    result = run_command("-s s.json large.py")
    expect result.exit_code == 2 and result.stdout == "" and result.stderr.contains("loops.x")
    expect run_command("-s lost.json large.py").exit_code == 2
    expect run_command("").exit_code == 2
  })
}

test "a script that's named in two ways is counted once" with scenarios {
  with_tool(() => {
    expect run_command("small.py ./small.py") == run_command("small.py")

    write_file("copy.py", "for i in items:\n  v = a * b\n")
    expect run_command("large.py copy.py").stdout.contains("#2 copy.py")
  })
}

test "a script that can't be read changes nothing in the others' report" with scenarios {
  with_tool(() => {
    write_file("old.py", "x = 1\nprint 'done'\n")
    write_file("good.py", "def scale(a):\n    for i in range(3):\n        print(i, a * 2)\n")
    result = run_command("old.py good.py ./good.py")
    expect result.exit_code == 1 and result.stderr.contains("old.py:2")
    expect result.stdout == """
      #1 good.py:3:18: a * 2
         Saves about 2 operations.
         Move it out of 1 loop, to just before `for i in range(3)` on line 2.

      """
  })
}
