// These tests run the real main, and the real Python, on a simulated disk. This file covers the
// command line, and end_to_end/ has a file for each kind of advice.
import json
import server/scenarios { CommandResult, run_command, write_file }

const example_script: [u8] = embed "../example/calibrate.py"
const example_settings: [u8] = embed "../example/settings.json"
const example_report: [u8] = embed "../example/report.txt"

pub fn with_tool(scene: fn()) {
  scenarios.run(
    main,
    autostart: false,
    files: [
      ("example/calibrate.py", example_script),
      ("example/settings.json", example_settings),
      ("small.py", "for i in range(2):\n  v = 'µ' and a\n"),
      ("large.py", "for i in items:\n  v = a * b\n"),
    ],
    scene,
  )
}

// What a run prints for these scripts, each with its path. It has to succeed with no complaint.
pub fn report_on_all(scripts: [(Str, Str)], settings: Str? = none, explains: Bool = false) -> Text {
  var printed = ""
  with_tool(() => {
    var command = if explains { "--explain" } else { "" }
    if settings is some(text) {
      write_file("s.json", text)
      command += " -s s.json"
    }

    for (path, script) in scripts {
      write_file(path, script)
      command += " {path}"
    }

    result = run_command(command)
    expect result.exit_code == 0 and result.stderr == ""
    printed = result.stdout
  })

  printed
}

pub fn report_on(path: Str, script: Str, settings: Str? = none, explains: Bool = false) -> Text {
  report_on_all([(path, script)], settings, explains)
}

pub const numpy_settings = `
  {
    "loops": {"n": 100},
    "pure": {
      "numpy.median": {"cost": 5000, "returns": "number"},
      "numpy.mean": {"cost": 1000, "returns": "number"},
      "numpy.percentile": {"cost": 2000, "returns": "number"},
      "numpy.apply_along_axis": {"cost": 5000, "returns": "array"},
      "numpy.fromfile": {"cost": 1000, "returns": "array"},
      "numpy.load": {"cost": 3000, "returns": "array"},
      "numpy.loadtxt": {"cost": 2000, "returns": "array"}
    }
  }
  `

test "the example in the README" with scenarios {
  with_tool(() => {
    result = run_command("--settings example/settings.json example/calibrate.py")
    expect result.exit_code == 0 and result.stdout.bytes == example_report
  })
}

test "several scripts are ranked together, each once, and guesses are listed" with scenarios {
  with_tool(() => {
    expect run_command("small.py large.py small.py").stdout == """
      #1 large.py:2:7: a * b
         Saves about 9 operations.
         Move it out of 1 loop, to just before `for i in items` on line 1.

      #2 small.py:2:7: 'µ' and a
         Saves about 1 operation.
         Move it out of 1 loop, to just before `for i in range(2)` on line 1.

      The settings give no size for these loops, so 10 passes were assumed:
         large.py:1: for i in items

      """
  })
}

test "a loop is sized by its file's name and its line" with scenarios {
  settings = `{"loops": {"large.py:1": 1001}}`
  expect report_on("example/large.py", "for i in items:\n  'µ'; v = a * b\n", settings)
    .starts_with("#1 example/large.py:2:12: a * b\n   Saves about 1,000 operations.")
}

test "a part is named by its expression, even if what lies between them saves nothing"
    with scenarios {
  settings = `{"pure": {"free": {"cost": 0, "returns": "number"}}}`
  script = "for f in a:\n for y in b:\n  for x in c: v = free(k * 2, f) * y"
  expect report_on("a.py", script, settings)
    .contains("free(k * 2, f) * y\n   Saves about 900 operations, on top of #1.")
}

test "a script with nothing to move says so" with scenarios {
  expect report_on("empty.py", "") == "No repeated work was found that's safe to move.\n"
}

test "a script's text can't send codes to the terminal" with scenarios {
  with_tool(() => {
    write_file("codes.py", concat(["for i in b: v = a + '", [27], "[2J'"]))
    output = run_command("codes.py").stdout
    expect output.contains("[2J") and not output.has(27)
  })
}

test "a script that can't be read is named, and the others are still examined" with scenarios {
  with_tool(() => {
    write_file("bad.py", "\nprint 'old'")
    result = run_command("bad.py large.py")
    expect result.exit_code == 1 and result.stdout.starts_with("#1 large.py")
    expect result.stderr.starts_with("hoist: bad.py:2: Missing parentheses")
    expect run_command("lost.py")
      == CommandResult { exit_code: 1, stderr: "hoist: lost.py: no such file or folder\n" }
  })
}

test "wrong settings or options stop it before any advice" with scenarios {
  with_tool(() => {
    write_file("s.json", `{"loops": {"x": 0}}`)
    result = run_command("-s s.json large.py")
    expect result.exit_code == 2 and result.stdout == "" and result.stderr.contains("loops.x")
    expect run_command("-s lost.json large.py").exit_code == 2
    expect run_command("").exit_code == 2
  })
}

test "cautions are printed with their suggestion" with scenarios {
  script = "def f(n):\n r = []\n for i in range(3):\n  if n: r.append(1 / n)\n return r"
  expect report_on("a.py", script) == """
    #1 a.py:4:18: 1 / n
       Saves about 2 operations.
       Move it out of 1 loop, to just before `for i in range(3)` on line 3.
       Careful: line 4 guards it now. Once moved, it always runs, and could raise an error.
       Careful: line 5 hands its result to other code. If that's a list or array, copy it on each pass.

    """
}

test "--explain says what holds each of the other calculations back" with scenarios {
  script = """
    def f(dark, out):
      for x in range(9):
        out[0][x] = dark * 2 + 1
        print("done")
        row = [0] * 3
        row[0] = len(dark)
    """
  expect report_on("a.py", script)
    .ends_with("3 calculations look repeated but can't move. Add --explain to see why.\n")
  expect report_on("a.py", script, explains: true) == """
    No repeated work was found that's safe to move.

    These look repeated, but have to stay:

    a.py:3:17: dark * 2 + 1
       It stays inside `for x in range(9)` on line 2, because `out[0][x]` on line 3 may change `dark`.

    a.py:5:11: [0] * 3
       It stays inside `for x in range(9)` on line 2, because `row[0]` on line 6 may change its result.

    a.py:6:14: len(dark)
       It stays inside `for x in range(9)` on line 2, because `len` isn't declared pure.

    """
}

test "a possible generator is given as the reason" with scenarios {
  script = "frames = load(); dark = load()\nfor f in frames:\n for x in range(9): v = dark * 2"
  expect report_on("a.py", script).contains(
    "because `frames` on line 2 may be an iterator or a generator, whose next item changes `dark`."
  )
}

test "a script that's named in two ways is counted once" with scenarios {
  with_tool(() => {
    expect run_command("small.py ./small.py") == run_command("small.py")

    write_file("copy.py", "for i in items:\n  v = a * b\n")
    expect run_command("large.py copy.py").stdout.contains("#2 copy.py")
  })
}

test "equal savings are in the order of the code" with scenarios {
  script = "def f(a, b):\n for i in range(3): v = a * b\nfor i in range(3): v = c * d"
  expect report_on("a.py", script).starts_with("#1 a.py:2:25: a * b")
}

test "a shuffle stays inside the declared call that runs it" with scenarios {
  script = """
    import numpy as np

    def trial(cube, n):
        t = 0
        for i in range(n):
            t += np.apply_along_axis(np.random.permutation, 0, cube)
        return t

    def average(cube, n):
        t = 0
        for i in range(n):
            t += np.apply_along_axis(np.mean, 0, cube)
        return t
    """
  expect report_on("shuffle.py", script, numpy_settings, explains: true) == """
    #1 shuffle.py:12:14: np.apply_along_axis(np.mean, 0, cube)
       Saves about 495,000 operations.
       Move it out of 1 loop, to just before `for i in range(n)` on line 11.

    These look repeated, but have to stay:

    shuffle.py:6:14: np.apply_along_axis(np.random.permutation, 0, cube)
       It stays inside `for i in range(n)` on line 5, because `np.apply_along_axis(np.random.permutation, 0, cube)` may have side effects.

    """
}

test "quad stays if it's given an undeclared import or a parameter" with scenarios {
  settings = `
    {
      "loops": {"n": 100},
      "pure": {
        "scipy.integrate.quad": {"cost": 5000},
        "noise.profile": {"cost": 10, "returns": "number"}
      }
    }
    `
  script = """
    from scipy.integrate import quad
    from noise import jitter, profile, LIMIT

    def imported(n):
        for i in range(n):
            area = quad(func=jitter, a=0, b=1)

    def parameter(f, n):
        for i in range(n):
            area = quad(f, 0, 1)

    def declared(n):
        for i in range(n):
            area = quad(profile, 0, LIMIT)
    """
  expect report_on("area.py", script, settings) == """
    #1 area.py:14:16: quad(profile, 0, LIMIT)
       Saves about 495,000 operations.
       Move it out of 1 loop, to just before `for i in range(n)` on line 13.

    2 calculations look repeated but can't move. Add --explain to see why.

    """
}

test "a read from a parameter gets a caution, since that may be an open file" with scenarios {
  script = """
    import numpy as np

    def total(f, n):
        t = 0
        for i in range(n):
            t += np.mean(np.fromfile(f, count=100))
        return t
    """
  expect report_on("read.py", script, numpy_settings) == """
    #1 read.py:6:14: np.mean(np.fromfile(f, count=100))
       Saves about 198,000 operations.
       Move it out of 1 loop, to just before `for i in range(n)` on line 5.
       Careful: line 6 reads a file. If that's an open file and not a path, each pass reads something new, so don't move it.

    """
}

test "that caution comes last, and a path that's written out needs none" with scenarios {
  script = """
    from numpy import load, loadtxt

    def by_path(n):
        for i in range(n):
            dark = load("dark.npy")

    def by_attribute(camera, n):
        for i in range(n):
            if i:
                row = loadtxt(camera.log, max_rows=1)
    """
  expect report_on("load.py", script, numpy_settings) == """
    #1 load.py:5:16: load("dark.npy")
       Saves about 297,000 operations.
       Move it out of 1 loop, to just before `for i in range(n)` on line 4.

    #2 load.py:10:19: loadtxt(camera.log, max_rows=1)
       Saves about 198,000 operations.
       Move it out of 1 loop, to just before `for i in range(n)` on line 8.
       Careful: line 9 guards it now. Once moved, it always runs, and could raise an error.
       Careful: line 10 reads a file. If that's an open file and not a path, each pass reads something new, so don't move it.

    """
}

const one_loop = "def f(a, b, xs):\n    for x in xs:\n        t = x + a * b\n"

test "a loop's key may name a folder" with scenarios {
  settings = `{"loops": {"a/run.py:2": 1000}}`
  expect report_on_all([("a/run.py", one_loop), ("data/run.py", one_loop)], settings) == """
    #1 a/run.py:3:17: a * b
       Saves about 999 operations.
       Move it out of 1 loop, to just before `for x in xs` on line 2.

    #2 data/run.py:3:17: a * b
       Saves about 9 operations.
       Move it out of 1 loop, to just before `for x in xs` on line 2.

    The settings give no size for these loops, so 10 passes were assumed:
       data/run.py:2: for x in xs

    """
}

test "the key with the most folders wins" with scenarios {
  settings = `{"loops": {"run.py:2": 50, "./new/a/run.py:2": 7000, "a/run.py:2": 1000}}`
  scripts = [("b/run.py", one_loop), ("./old/a/run.py", one_loop), ("new/a/run.py", one_loop)]
  expect report_on_all(scripts, settings) == """
    #1 new/a/run.py:3:17: a * b
       Saves about 6,999 operations.
       Move it out of 1 loop, to just before `for x in xs` on line 2.

    #2 ./old/a/run.py:3:17: a * b
       Saves about 999 operations.
       Move it out of 1 loop, to just before `for x in xs` on line 2.

    #3 b/run.py:3:17: a * b
       Saves about 49 operations.
       Move it out of 1 loop, to just before `for x in xs` on line 2.

    """
}

test "any loop's place that the report prints works as a key" with scenarios {
  name = each("run.py", "sun 12:30.py", "µ.py", "tab\t.py")
  folder = each("", "./", "a/", "./a/./", "a//", "a/b/../", "/data/")
  with_tool(() => {
    for place in ["", "a/", "a/b/", "/data/"] {
      write_file("{place}{name}", "for (\n  i) in items:\n while i: v = [a * b\n  for j in i]")
    }

    command = "'{folder}{name}'"
    listed = run_command(command).stdout.cut_text("were assumed:\n").1 else panic("no guesses")
    keys = listed.lines().map(line => json.encode(copy line.trim().cut_text(": ").0))
    expect keys.size == 3

    write_file("s.json", "\{\"loops\": \{{keys.map(key => "{key}: 2").join(", ")}}}")
    sized = run_command("-s s.json {command}").stdout
    expect sized.contains("Saves about 7 operations.") and not sized.contains("assumed")
  })
}

test "a call that writes into its last argument stays after NumPy's import *" with scenarios {
  settings = `{"pure": {"multiply": {"cost": 100}, "median": {"cost": 5000, "returns": "number"}}}`
  script = """
    from numpy import *
    def fade(a, gain):
        for i in range(5):
            multiply(a, gain, a)
            print(median(a))
    def show(a, gain):
        for i in range(5):
            print(multiply(a, gain))
    """
  expect report_on("fade.py", script, settings) == """
    #1 fade.py:8:15: multiply(a, gain)
       Saves about 400 operations.
       Move it out of 1 loop, to just before `for i in range(5)` on line 7.

    1 calculation looks repeated but can't move. Add --explain to see why.

    """
}

test "a median that's given an axis by position isn't shared if it's changed" with scenarios {
  settings = `
    {
      "pure": {
        "numpy.ma.median": {"cost": 5000, "returns": "number"},
        "median": {"cost": 5000, "returns": "number"}
      }
    }
    `
  script = """
    import numpy as np
    from numpy import *
    def masked(stack):
        for i in range(5):
            sky = np.ma.median(stack, 0)
            sky[i] = 0
            print(sky)
    def plain(stack):
        for i in range(5):
            sky = median(stack, 0)
            sky[i] = 0
            print(sky)
    def level(stack):
        for i in range(5):
            print(np.ma.median(stack))
    """
  expect report_on("sky.py", script, settings) == """
    #1 sky.py:15:15: np.ma.median(stack)
       Saves about 20,000 operations.
       Move it out of 1 loop, to just before `for i in range(5)` on line 14.

    2 calculations look repeated but can't move. Add --explain to see why.

    """
}

test "a function that returns an iterator stays" with scenarios {
  settings = `
    {
      "pure": {
        "pixels": {"cost": 50},
        "cells": {"cost": 50},
        "diagonal": {"cost": 50},
        "square": {"cost": 50}
      }
    }
    `
  script = """
    import itertools
    import numpy as np
    def pixels(h, w):
        return itertools.product(range(h), range(w))
    def cells(h, w):
        return np.ndindex(h, w)
    def diagonal(h, w):
        pairs = zip(range(h), range(w))
        return pairs
    def square(n):
        return pixels(n, n)
    def show():
        for frame in range(3):
            print(list(pixels(2, 2)))
        for frame in range(3):
            print(list(cells(2, 2)))
        for frame in range(3):
            print(list(diagonal(2, 2)))
        for frame in range(3):
            print(list(square(2)))
    """
  expect report_on("pixels.py", script, settings) == """
    No repeated work was found that's safe to move.

    4 calculations look repeated but can't move. Add --explain to see why.

    """
}

test "one that returns a list of its items moves" with scenarios {
  settings = `{"pure": {"pixels": {"cost": 50}}}`
  script = """
    import itertools
    def pixels(h, w):
        return list(itertools.product(range(h), range(w)))
    def show():
        for frame in range(3):
            print(frame, pixels(2, 2))
    """
  expect report_on("listed.py", script, settings) == """
    #1 listed.py:6:22: pixels(2, 2)
       Saves about 100 operations.
       Move it out of 1 loop, to just before `for frame in range(3)` on line 5.

    """
}

test "a read from an open file in a global dict stays" with scenarios {
  settings = `{"pure": {"list": {"cost": 5}, "itertools.islice": {"cost": 1}}}`
  script = """
    from itertools import islice
    logs = \{"red": open("red.txt")}
    def show():
        for i in range(3):
            print(list(islice(logs["red"], 2)))
    """
  expect report_on("logs.py", script, settings) == """
    No repeated work was found that's safe to move.

    1 calculation looks repeated but can't move. Add --explain to see why.

    """
}

test "a read of a global dict of plain lists moves" with scenarios {
  settings = `{"pure": {"sum": {"cost": 5, "returns": "number"}}}`
  script = """
    gains = \{"red": [1, 2, 3]}
    def show():
        for i in range(3):
            print(sum(gains["red"]))
    """
  expect report_on("gains.py", script, settings) == """
    #1 gains.py:4:15: sum(gains["red"])
       Saves about 12 operations.
       Move it out of 1 loop, to just before `for i in range(3)` on line 3.

    """
}

test "a method's declaration doesn't move an imported function" with scenarios {
  settings = `{"pure": {".get": {"cost": 2}, ".copy": {"cost": 9}}}`
  script = """
    try:
        import requests
    except ImportError:
        requests = None
    from . import copy
    def poll(url):
        for i in range(5):
            print(requests.get(url))
    def back_up(a, b):
        for i in range(5):
            copy(a, b)
    def look_up(header):
        for i in range(5):
            print(header.get("GAIN"))
    """
  expect report_on("poll.py", script, settings) == """
    #1 poll.py:14:15: header.get("GAIN")
       Saves about 8 operations.
       Move it out of 1 loop, to just before `for i in range(5)` on line 13.

    1 calculation looks repeated but can't move. Add --explain to see why.

    """
}

test "an optional import's functions are declared as a plain one's are" with scenarios {
  script = """
    try:
        import numpy as np
    except ImportError:
        np = None
    def level(dark):
        for i in range(5):
            print(np.median(dark))
    """
  expect report_on("optional.py", script, numpy_settings) == """
    #1 optional.py:7:15: np.median(dark)
       Saves about 20,000 operations.
       Move it out of 1 loop, to just before `for i in range(5)` on line 6.

    """
}
