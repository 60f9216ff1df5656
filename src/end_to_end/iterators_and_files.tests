import server/scenarios
import ../main { numpy_settings, report_on }

test "a possible generator is given as the reason" with scenarios {
  script = "frames = load(); dark = load()\nfor f in frames:\n for x in range(9): v = dark * 2"
  expect report_on("a.py", script).contains(
    "because `frames` on line 2 may be an iterator or a generator, whose next item changes `dark`."
  )
}

test "a function that returns an iterator stays" with scenarios {
  settings = `
    {
      "pure": {
        "pixels": {"cost": 50},
        "cells": {"cost": 50},
        "diagonal": {"cost": 50},
        "square": {"cost": 50}
      }
    }
    `
  script = """
    import itertools
    import numpy as np
    def pixels(h, w):
        return itertools.product(range(h), range(w))
    def cells(h, w):
        return np.ndindex(h, w)
    def diagonal(h, w):
        pairs = zip(range(h), range(w))
        return pairs
    def square(n):
        return pixels(n, n)
    def show():
        for frame in range(3):
            print(list(pixels(2, 2)))
        for frame in range(3):
            print(list(cells(2, 2)))
        for frame in range(3):
            print(list(diagonal(2, 2)))
        for frame in range(3):
            print(list(square(2)))
    """
  expect report_on("pixels.py", script, settings) == """
    No repeated work was found that's safe to move.

    4 calculations look repeated but can't move. Add --explain to see why.

    """
}

test "a function that returns a list of an iterator's items moves" with scenarios {
  settings = `{"pure": {"pixels": {"cost": 50}}}`
  script = """
    import itertools
    def pixels(h, w):
        return list(itertools.product(range(h), range(w)))
    def show():
        for frame in range(3):
            print(frame, pixels(2, 2))
    """
  expect report_on("listed.py", script, settings) == """
    #1 listed.py:6:22: pixels(2, 2)
       Saves about 100 operations.
       Move it out of 1 loop, to just before `for frame in range(3)` on line 5.

    """
}

test "a read from an open file in a global dict stays" with scenarios {
  settings = `{"pure": {"list": {"cost": 5}, "itertools.islice": {"cost": 1}}}`
  script = """
    from itertools import islice
    logs = \{"red": open("red.txt")}
    def show():
        for i in range(3):
            print(list(islice(logs["red"], 2)))
    """
  expect report_on("logs.py", script, settings) == """
    No repeated work was found that's safe to move.

    1 calculation looks repeated but can't move. Add --explain to see why.

    """
}

test "a read of a global dict of plain lists moves" with scenarios {
  settings = `{"pure": {"sum": {"cost": 5, "returns": "number"}}}`
  script = """
    gains = \{"red": [1, 2, 3]}
    def show():
        for i in range(3):
            print(sum(gains["red"]))
    """
  expect report_on("gains.py", script, settings) == """
    #1 gains.py:4:15: sum(gains["red"])
       Saves about 12 operations.
       Move it out of 1 loop, to just before `for i in range(3)` on line 3.

    """
}

test "a read from a parameter gets a caution, since that may be an open file" with scenarios {
  script = """
    import numpy as np

    def total(f, n):
        t = 0
        for i in range(n):
            t += np.mean(np.fromfile(f, count=100))
        return t
    """
  expect report_on("read.py", script, numpy_settings) == """
    #1 read.py:6:14: np.mean(np.fromfile(f, count=100))
       Saves about 198,000 operations.
       Move it out of 1 loop, to just before `for i in range(n)` on line 5.
       Careful: line 6 reads a file. If that's an open file and not a path, each pass reads something new, so don't move it.

    """
}

test "a file's caution comes last, and a path that's written out needs none" with scenarios {
  script = """
    from numpy import load, loadtxt

    def by_path(n):
        for i in range(n):
            dark = load("dark.npy")

    def by_attribute(camera, n):
        for i in range(n):
            if i:
                row = loadtxt(camera.log, max_rows=1)
    """
  expect report_on("load.py", script, numpy_settings) == """
    #1 load.py:5:16: load("dark.npy")
       Saves about 297,000 operations.
       Move it out of 1 loop, to just before `for i in range(n)` on line 4.

    #2 load.py:10:19: loadtxt(camera.log, max_rows=1)
       Saves about 198,000 operations.
       Move it out of 1 loop, to just before `for i in range(n)` on line 8.
       Careful: line 9 guards it now. Once moved, it always runs, and could raise an error.
       Careful: line 10 reads a file. If that's an open file and not a path, each pass reads something new, so don't move it.

    """
}

test "a read stays if another function puts an open file in its global list" with scenarios {
  settings = `{"pure": {"sorted": {"cost": 50}}}`
  script = """
    logs = []
    gains = []
    def put(into, item):
        into.append(item)
    def set_up():
        put(logs, open("red.txt"))
        gains.append([3, 1, 2])
    def show_log():
        for i in range(3):
            print(sorted(logs[0]))
    def show_gains():
        for i in range(3):
            print(sorted(gains[0]))
    """
  expect report_on("later.py", script, settings) == """
    #1 later.py:13:15: sorted(gains[0])
       Saves about 102 operations.
       Move it out of 1 loop, to just before `for i in range(3)` on line 12.

    1 calculation looks repeated but can't move. Add --explain to see why.

    """
}
