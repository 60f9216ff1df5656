import server/scenarios
import ../main { numpy_settings, report_on }

const chain_script: Str = embed "../../example/chain.py"
const chain_settings: Str = embed "../../example/chain.json"

test "one run finds the README's whole chain of named steps" with scenarios {
  expect report_on("example/chain.py", chain_script, chain_settings) == """
    #1 example/chain.py:10:25: np.median(scaled)
       Saves about 999,900,000 operations.
       Move it out of 2 loops, to just before `for y in range(100)` on line 6.
       It needs `t = exposures[f]` on line 7 moved ahead of it.
       It needs `scaled = dark * t` on line 9 moved ahead of it.
       It stays inside `for f in range(20)` on line 5, because line 9 assigns to `scaled`.

    #2 example/chain.py:9:26: dark * t
       Saves about 199,980 operations.
       Move it out of 2 loops, to just before `for y in range(100)` on line 6.
       It needs `t = exposures[f]` on line 7 moved ahead of it.
       It stays inside `for f in range(20)` on line 5, because line 7 assigns to `t`.

    #3 example/chain.py:7:17: exposures[f]
       Saves about 1,980 operations.
       Move it out of 1 loop, to just before `for y in range(100)` on line 6.
       It stays inside `for f in range(20)` on line 5, because line 5 assigns to `f`.

    """
}

test "keeping the middle step of the README's chain leaves only the first" with scenarios {
  script = chain_script.replace("dark * t", "dark * t  # hoist: keep, as in the paper")
  expect report_on("example/chain.py", script, chain_settings) == """
    #1 example/chain.py:7:17: exposures[f]
       Saves about 1,980 operations.
       Move it out of 1 loop, to just before `for y in range(100)` on line 6.
       It stays inside `for f in range(20)` on line 5, because line 5 assigns to `f`.

    """
}

test "a step that costs nothing is listed wherever it's needed" with scenarios {
  script = """
    import numpy as np

    def spread(camera, rows):
        total = 0
        for y in range(100):
            q: int = 95
            ref = camera.dark
            top = np.percentile(ref, q)
            total += rows[y] / (top * top)
            cut = [y + x * (top - 1) for x in range(4)]
        return total
    """
  expect report_on("free.py", script, numpy_settings) == """
    #1 free.py:8:15: np.percentile(ref, q)
       Saves about 198,000 operations.
       Move it out of 1 loop, to just before `for y in range(100)` on line 5.
       It needs `q: int = 95` on line 6 moved ahead of it.
       It needs `ref = camera.dark` on line 7 moved ahead of it.

    #2 free.py:10:25: top - 1
       Saves about 399 operations.
       Move it out of 2 loops, to just before `for y in range(100)` on line 5.
       It needs `q: int = 95` on line 6 moved ahead of it.
       It needs `ref = camera.dark` on line 7 moved ahead of it.
       It needs `top = np.percentile(ref, q)` on line 8 moved ahead of it.

    #3 free.py:9:29: top * top
       Saves about 99 operations.
       Move it out of 1 loop, to just before `for y in range(100)` on line 5.
       It needs `q: int = 95` on line 6 moved ahead of it.
       It needs `ref = camera.dark` on line 7 moved ahead of it.
       It needs `top = np.percentile(ref, q)` on line 8 moved ahead of it.

    """
}

test "separate loops may use the same name" with scenarios {
  script = """
    import numpy as np
    from camera import dark, flat, gain

    for f in range(20):
        for x in range(100):
            level = np.median(dark)
            a = x + level * 2
        for x in range(50):
            level = np.median(flat)
            b = x + level * (gain + 1)
    """
  expect report_on("top.py", script, numpy_settings) == """
    #1 top.py:6:17: np.median(dark)
       Saves about 9,995,000 operations.
       Move it out of 2 loops, to just before `for f in range(20)` on line 4.

    #2 top.py:9:17: np.median(flat)
       Saves about 4,995,000 operations.
       Move it out of 2 loops, to just before `for f in range(20)` on line 4.

    #3 top.py:7:17: level * 2
       Saves about 1,980 operations.
       Move it out of 1 loop, to just before `for x in range(100)` on line 5.
       It needs `level = np.median(dark)` on line 6 moved ahead of it.
       It stays inside `for f in range(20)` on line 4, because line 6 assigns to `level`.

    #4 top.py:10:26: gain + 1
       Saves about 999 operations.
       Move it out of 2 loops, to just before `for f in range(20)` on line 4.

    #5 top.py:10:17: level * (gain + 1)
       Saves about 980 operations, on top of #4.
       Move it out of 1 loop, to just before `for x in range(50)` on line 8.
       It needs `level = np.median(flat)` on line 9 moved ahead of it.
       It stays inside `for f in range(20)` on line 4, because line 6 assigns to `level`.

    """
}

test "a name isn't followed if a read could get another value" with scenarios {
  settings = `{"pure": {}}`
  script = """
    def read_first(a, b):
        k = 0
        for i in range(50):
            r = i + k * 2
            k = a + b

    def read_outside(a, b):
        k = 0
        for i in range(40):
            if i > 5:
                k = a + b
            r = i + k * 2

    def assigned_again(a, b):
        for i in range(30):
            k = a + b
            if i > 5:
                k = 0
            r = i + k * 2

    def read_after(a, b):
        for i in range(20):
            k = a + b
            r = i + k * 2
        last = k
    """
  expect report_on("names.py", script, settings) == """
    #1 names.py:5:13: a + b
       Saves about 49 operations.
       Move it out of 1 loop, to just before `for i in range(50)` on line 3.

    #2 names.py:11:17: a + b
       Saves about 39 operations.
       Move it out of 1 loop, to just before `for i in range(40)` on line 9.
       Careful: line 10 guards it now. Once moved, it always runs, and could raise an error.

    #3 names.py:16:13: a + b
       Saves about 29 operations.
       Move it out of 1 loop, to just before `for i in range(30)` on line 15.

    #4 names.py:23:13: a + b
       Saves about 19 operations.
       Move it out of 1 loop, to just before `for i in range(20)` on line 22.

    """
}

test "a step that can't leave holds back its readers" with scenarios {
  script = """
    import numpy as np

    def masked(dark, t):
        for i in range(100):
            scaled = dark * t
            view = scaled
            view[i] = 0
            level = np.median(scaled)

    def drifting():
        weights = [1, 2, 3]
        for f in range(20):
            weights.append(f)
            for x in range(100):
                w = weights
                r = x - np.median(w)

    def counted(dark, t):
        for i in range(100):
            scaled = dark * t
            r = i / len(scaled)
    """
  expect report_on("stay.py", script, numpy_settings, explains: true) == """
    #1 stay.py:16:21: np.median(w)
       Saves about 9,900,000 operations.
       Move it out of 1 loop, to just before `for x in range(100)` on line 14.
       It needs `w = weights` on line 15 moved ahead of it.
       It stays inside `for f in range(20)` on line 12, because line 15 assigns to `w`.

    #2 stay.py:20:18: dark * t
       Saves about 99 operations.
       Move it out of 1 loop, to just before `for i in range(100)` on line 19.

    These look repeated, but have to stay:

    stay.py:5:18: dark * t
       It stays inside `for i in range(100)` on line 4, because `view[i]` on line 7 may change its result.

    stay.py:21:17: len(scaled)
       It stays inside `for i in range(100)` on line 19, because `len` isn't declared pure.

    """
}

test "an entry gets the cautions of the steps that it needs" with scenarios {
  script = """
    import numpy as np

    def total(source, mask):
        t = 0
        for i in range(100):
            if mask[i]:
                raw = np.fromfile(source, count=100)
                t += np.median(raw)
        return t
    """
  expect report_on("careful.py", script, numpy_settings) == """
    #1 careful.py:8:18: np.median(raw)
       Saves about 495,000 operations.
       Move it out of 1 loop, to just before `for i in range(100)` on line 5.
       It needs `raw = np.fromfile(source, count=100)` on line 7 moved ahead of it.
       Careful: line 6 guards it now. Once moved, it always runs, and could raise an error.
       Careful: line 7 reads a file. If that's an open file and not a path, each pass reads something new, so don't move it.

    #2 careful.py:7:19: np.fromfile(source, count=100)
       Saves about 99,000 operations.
       Move it out of 1 loop, to just before `for i in range(100)` on line 5.
       Careful: line 6 guards it now. Once moved, it always runs, and could raise an error.
       Careful: line 7 reads a file. If that's an open file and not a path, each pass reads something new, so don't move it.

    """
}
