import json
import server/scenarios { run_command, write_file }
import ../main { report_on, report_on_all, with_tool }

test "a loop is sized by its file's name and its line" with scenarios {
  settings = `{"loops": {"large.py:1": 1001}}`
  expect report_on("example/large.py", "for i in items:\n  'µ'; v = a * b\n", settings)
    .starts_with("#1 example/large.py:2:12: a * b\n   Saves about 1,000 operations.")
}

const one_loop = "def f(a, b, xs):\n    for x in xs:\n        t = x + a * b\n"

test "a loop's key may name a folder" with scenarios {
  settings = `{"loops": {"a/run.py:2": 1000}}`
  expect report_on_all([("a/run.py", one_loop), ("data/run.py", one_loop)], settings) == """
    #1 a/run.py:3:17: a * b
       Saves about 999 operations.
       Move it out of 1 loop, to just before `for x in xs` on line 2.

    #2 data/run.py:3:17: a * b
       Saves about 9 operations.
       Move it out of 1 loop, to just before `for x in xs` on line 2.

    The settings give no size for these loops, so 10 passes were assumed:
       data/run.py:2: for x in xs

    """
}

test "the key with the most folders wins" with scenarios {
  settings = `{"loops": {"run.py:2": 50, "./new/a/run.py:2": 7000, "a/run.py:2": 1000}}`
  scripts = [("b/run.py", one_loop), ("./old/a/run.py", one_loop), ("new/a/run.py", one_loop)]
  expect report_on_all(scripts, settings) == """
    #1 new/a/run.py:3:17: a * b
       Saves about 6,999 operations.
       Move it out of 1 loop, to just before `for x in xs` on line 2.

    #2 ./old/a/run.py:3:17: a * b
       Saves about 999 operations.
       Move it out of 1 loop, to just before `for x in xs` on line 2.

    #3 b/run.py:3:17: a * b
       Saves about 49 operations.
       Move it out of 1 loop, to just before `for x in xs` on line 2.

    """
}

test "any loop's place that the report prints works as a key" with scenarios {
  name = each("run.py", "sun 12:30.py", "µ.py", "tab\t.py")
  folder = each("", "./", "a/", "./a/./", "a//", "a/b/../", "/data/")
  with_tool(() => {
    for place in ["", "a/", "a/b/", "/data/"] {
      write_file("{place}{name}", "for (\n  i) in items:\n while i: v = [a * b\n  for j in i]")
    }

    command = "'{folder}{name}'"
    listed = run_command(command).stdout.cut_text("were assumed:\n").1 else panic("no guesses")
    keys = listed.lines().map(line => json.encode(copy line.trim().cut_text(": ").0))
    expect keys.size == 3

    write_file("s.json", "\{\"loops\": \{{keys.map(key => "{key}: 2").join(", ")}}}")
    sized = run_command("-s s.json {command}").stdout
    expect sized.contains("Saves about 7 operations.") and not sized.contains("assumed")
  })
}

test "a loop is sized by its condition, its literal size or what it loops over" with scenarios {
  settings = `{"loops": {"error > limit": 40, "rows": 500, "i": 900, "frames": 200, "frame": 7}}`
  script = """
    def settle(error, limit, step):
        while error > limit:
            error = error - step / 2

    def scale(rows, gain):
        print([v * (gain + 1) for v in rows])

    def corners(a):
        for i in range(4):
            print(i, a * 3)

    def label(frames, a):
        for f, frame in enumerate(frames):
            print(f, a * 4)
    """
  expect report_on("sizes.py", script, settings) == """
    #1 sizes.py:6:17: gain + 1
       Saves about 499 operations.
       Move it out of 1 loop, to just before `for v in rows` on line 6.

    #2 sizes.py:14:18: a * 4
       Saves about 199 operations.
       Move it out of 1 loop, to just before `for f, frame in enumerate(frames)` on line 13.

    #3 sizes.py:3:25: step / 2
       Saves about 39 operations.
       Move it out of 1 loop, to just before `while error > limit` on line 2.

    #4 sizes.py:10:18: a * 3
       Saves about 3 operations.
       Move it out of 1 loop, to just before `for i in range(4)` on line 9.

    """
}
