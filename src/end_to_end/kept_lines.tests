import server/scenarios
import ../main { report_on, report_on_all }

const median_and_loadtxt = `
  {
    "pure": {
      "numpy.median": {"cost": 5000, "returns": "number"},
      "numpy.loadtxt": {"cost": 9000, "returns": "array"}
    }
  }
  `

test "a kept line gets no entry, and the rest are numbered from 1" with scenarios {
  script = """
    import numpy as np

    def stack(source, dark, gain):
        total = 0
        for f in range(20):
            total = total + np.loadtxt(source)  # hoist: keep, it's an open file
            total = total - np.median(dark)
            total = total / (gain * 2)
        return total
    """
  expect report_on("night.py", script, median_and_loadtxt) == """
    #1 night.py:7:25: np.median(dark)
       Saves about 95,000 operations.
       Move it out of 1 loop, to just before `for f in range(20)` on line 5.

    #2 night.py:8:26: gain * 2
       Saves about 19 operations.
       Move it out of 1 loop, to just before `for f in range(20)` on line 5.

    """
}

test "a comment keeps all the lines and statements that are joined to its own" with scenarios {
  script = """
    import numpy as np

    def level(dark, exposures, a, b):
        total = 0
        for f in range(20):
            for y in range(100):
                total = total + (  # hoist: keep
                    np.median(dark) * exposures[f])
                total = total + (a * b
                                 # hoist: keep
                                 + a / b)
                total = total + (a - b) * \\
                    y  # hoist: keep
                total = total + a * 3; total = total + b * 3  # hoist: keep
                total = total + a * 4
        return total
    """
  expect report_on("joined.py", script, median_and_loadtxt) == """
    #1 joined.py:15:29: a * 4
       Saves about 1,999 operations.
       Move it out of 2 loops, to just before `for f in range(20)` on line 5.

    """
}

test "a kept header doesn't keep the block below" with scenarios {
  script = """
    def disk(r, a, b):  # hoist: keep
        total = 0
        for y in range(100):  # hoist: keep
            if y < r * r:  # hoist: keep
                total = total + a * b
            if y > r + 1: total = total + a / b  # hoist: keep
            if y > r - 1:
                total = total + b * 2  # hoist: keep
        return total
    """
  expect report_on("headers.py", script) == """
    #1 headers.py:5:29: a * b
       Saves about 99 operations.
       Move it out of 1 loop, to just before `for y in range(100)` on line 3.
       Careful: line 4 guards it now. Once moved, it always runs, and could raise an error.

    #2 headers.py:7:16: r - 1
       Saves about 99 operations.
       Move it out of 1 loop, to just before `for y in range(100)` on line 3.

    """
}

test "only the exact words `hoist: keep` keep code, in a comment beside it" with scenarios {
  script = """
    def scale(a):
        total = 0
        for y in range(100):
            # hoist: keep
            total = total + a * 2
            total = total + a * 3; note = "# hoist: keep"
            total = total + a * 4  # Hoist: Keep
            total = total + a * 5  # noqa: E501  # hoist: keep (as in the paper)
        return total
    """
  expect report_on("words.py", script) == """
    #1 words.py:5:25: a * 2
       Saves about 99 operations.
       Move it out of 1 loop, to just before `for y in range(100)` on line 3.

    #2 words.py:6:25: a * 3
       Saves about 99 operations.
       Move it out of 1 loop, to just before `for y in range(100)` on line 3.

    #3 words.py:7:25: a * 4
       Saves about 99 operations.
       Move it out of 1 loop, to just before `for y in range(100)` on line 3.

    """
}

test "kept code is neither counted nor explained" with scenarios {
  script = """
    def count(dark, flat):
        total = 0
        for y in range(100):
            total = total + len(dark)  # hoist: keep
            total = total + len(flat)
            total = total + dark[0]  # hoist: keep
        return total
    """
  expect report_on("held.py", script) == """
    No repeated work was found that's safe to move.

    1 calculation looks repeated but can't move. Add --explain to see why.

    """
  expect report_on("held.py", script, explains: true) == """
    No repeated work was found that's safe to move.

    These look repeated, but have to stay:

    held.py:5:25: len(flat)
       It stays inside `for y in range(100)` on line 3, because `len` isn't declared pure.

    """
}

test "a loop's size isn't listed for kept code, and each script keeps its own lines"
    with scenarios {
  one = """
    def sums(n, m, a):
        total = 0
        for i in range(n):
            total = total + a * 2  # hoist: keep
        for j in range(m):
            total = total + a * 3
        return total
    """
  two = """
    def sums(n, m, a):
        total = 0
        for i in range(n):
            total = total + a * 2
        for j in range(m):
            total = total + a * 3  # hoist: keep
        return total
    """
  expect report_on_all([("one.py", one), ("two.py", two)]) == """
    #1 one.py:6:25: a * 3
       Saves about 9 operations.
       Move it out of 1 loop, to just before `for j in range(m)` on line 5.

    #2 two.py:4:25: a * 2
       Saves about 9 operations.
       Move it out of 1 loop, to just before `for i in range(n)` on line 3.

    The settings give no size for these loops, so 10 passes were assumed:
       one.py:5: for j in range(m)
       two.py:3: for i in range(n)

    """
}

test "no entry needs a kept step moved" with scenarios {
  script = """
    import numpy as np

    def stack(source, gain):
        total = 0
        for f in range(20):
            block = np.loadtxt(source)  # hoist: keep, it's an open file
            total = total + np.median(block) + len(block)
            for y in range(100):
                scaled = block * gain
                total = total + np.median(scaled)
        return total
    """
  expect report_on("blocks.py", script, median_and_loadtxt, explains: true) == """
    #1 blocks.py:10:29: np.median(scaled)
       Saves about 9,900,000 operations.
       Move it out of 1 loop, to just before `for y in range(100)` on line 8.
       It needs `scaled = block * gain` on line 9 moved ahead of it.
       It stays inside `for f in range(20)` on line 5, because line 9 assigns to `scaled`.

    #2 blocks.py:9:22: block * gain
       Saves about 1,980 operations.
       Move it out of 1 loop, to just before `for y in range(100)` on line 8.
       It stays inside `for f in range(20)` on line 5, because line 6 assigns to `block`.

    """
}
