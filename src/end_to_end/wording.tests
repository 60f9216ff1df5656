import server/scenarios { run_command, write_file }
import ../main { report_on, with_tool }

test "a script with nothing to move says so" with scenarios {
  expect report_on("empty.py", "") == "No repeated work was found that's safe to move.\n"
}

test "equal savings are in the order of the code" with scenarios {
  script = "def f(a, b):\n for i in range(3): v = a * b\nfor i in range(3): v = c * d"
  expect report_on("a.py", script).starts_with("#1 a.py:2:25: a * b")
}

test "a part is named by its expression, even if what lies between them saves nothing"
    with scenarios {
  settings = `{"pure": {"free": {"cost": 0, "returns": "number"}}}`
  script = "for f in a:\n for y in b:\n  for x in c: v = free(k * 2, f) * y"
  expect report_on("a.py", script, settings)
    .contains("free(k * 2, f) * y\n   Saves about 900 operations, on top of #1.")
}

test "cautions are printed with their suggestion" with scenarios {
  script = "def f(n):\n r = []\n for i in range(3):\n  if n: r.append(1 / n)\n return r"
  expect report_on("a.py", script) == """
    #1 a.py:4:18: 1 / n
       Saves about 2 operations.
       Move it out of 1 loop, to just before `for i in range(3)` on line 3.
       Careful: line 4 guards it now. Once moved, it always runs, and could raise an error.
       Careful: line 5 hands its result to other code. If that's a list or array, copy it on each pass.

    """
}

test "--explain says what holds each of the other calculations back" with scenarios {
  script = """
    def f(dark, out):
      for x in range(9):
        out[0][x] = dark * 2 + 1
        print("done")
        row = [0] * 3
        row[0] = len(dark)
    """
  expect report_on("a.py", script)
    .ends_with("3 calculations look repeated but can't move. Add --explain to see why.\n")
  expect report_on("a.py", script, explains: true) == """
    No repeated work was found that's safe to move.

    These look repeated, but have to stay:

    a.py:3:17: dark * 2 + 1
       It stays inside `for x in range(9)` on line 2, because `out[0][x]` on line 3 may change `dark`.

    a.py:5:11: [0] * 3
       It stays inside `for x in range(9)` on line 2, because `row[0]` on line 6 may change its result.

    a.py:6:14: len(dark)
       It stays inside `for x in range(9)` on line 2, because `len` isn't declared pure.

    """
}

test "a script's text can't send codes to the terminal" with scenarios {
  with_tool(() => {
    write_file("codes.py", concat(["for i in b: v = a + '", [27], "[2J'"]))
    output = run_command("codes.py").stdout
    expect output.contains("[2J") and not output.has(27)
  })
}

test "a result that's handed on or looped over gets a caution that says what to do" with scenarios {
  settings = `{"pure": {"optics.psf": {"cost": 100}}}`
  script = """
    from optics import psf

    def table(width):
        rows = []
        for i in range(5):
            rows.append(psf(width))
        return rows

    def show(width):
        for i in range(3):
            for v in psf(width):
                print(v)
    """
  expect report_on("results.py", script, settings) == """
    #1 results.py:6:21: psf(width)
       Saves about 400 operations.
       Move it out of 1 loop, to just before `for i in range(5)` on line 5.
       Careful: line 7 hands its result to other code. If that's a list or array, copy it on each pass.

    #2 results.py:11:18: psf(width)
       Saves about 200 operations.
       Move it out of 1 loop, to just before `for i in range(3)` on line 10.
       Careful: line 11 loops over its result. If that's an iterator, make it a list.

    """
}
