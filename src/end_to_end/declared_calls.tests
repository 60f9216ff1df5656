import server/scenarios
import ../main { numpy_settings, report_on, report_on_all }

test "a shuffle stays inside the declared call that runs it" with scenarios {
  script = """
    import numpy as np

    def trial(cube, n):
        t = 0
        for i in range(n):
            t += np.apply_along_axis(np.random.permutation, 0, cube)
        return t

    def average(cube, n):
        t = 0
        for i in range(n):
            t += np.apply_along_axis(np.mean, 0, cube)
        return t
    """
  expect report_on("shuffle.py", script, numpy_settings, explains: true) == """
    #1 shuffle.py:12:14: np.apply_along_axis(np.mean, 0, cube)
       Saves about 495,000 operations.
       Move it out of 1 loop, to just before `for i in range(n)` on line 11.

    These look repeated, but have to stay:

    shuffle.py:6:14: np.apply_along_axis(np.random.permutation, 0, cube)
       It stays inside `for i in range(n)` on line 5, because `np.apply_along_axis(np.random.permutation, 0, cube)` may have side effects.

    """
}

test "quad stays if it's given an undeclared import or a parameter" with scenarios {
  settings = `
    {
      "loops": {"n": 100},
      "pure": {
        "scipy.integrate.quad": {"cost": 5000},
        "noise.profile": {"cost": 10, "returns": "number"}
      }
    }
    `
  script = """
    from scipy.integrate import quad
    from noise import jitter, profile, LIMIT

    def imported(n):
        for i in range(n):
            area = quad(func=jitter, a=0, b=1)

    def parameter(f, n):
        for i in range(n):
            area = quad(f, 0, 1)

    def declared(n):
        for i in range(n):
            area = quad(profile, 0, LIMIT)
    """
  expect report_on("area.py", script, settings) == """
    #1 area.py:14:16: quad(profile, 0, LIMIT)
       Saves about 495,000 operations.
       Move it out of 1 loop, to just before `for i in range(n)` on line 13.

    2 calculations look repeated but can't move. Add --explain to see why.

    """
}

test "a call that writes into its last argument stays after NumPy's import *" with scenarios {
  settings = `{"pure": {"multiply": {"cost": 100}, "median": {"cost": 5000, "returns": "number"}}}`
  script = """
    from numpy import *
    def fade(a, gain):
        for i in range(5):
            multiply(a, gain, a)
            print(median(a))
    def show(a, gain):
        for i in range(5):
            print(multiply(a, gain))
    """
  expect report_on("fade.py", script, settings) == """
    #1 fade.py:8:15: multiply(a, gain)
       Saves about 400 operations.
       Move it out of 1 loop, to just before `for i in range(5)` on line 7.

    1 calculation looks repeated but can't move. Add --explain to see why.

    """
}

test "a median that's given an axis by position isn't shared if it's changed" with scenarios {
  settings = `
    {
      "pure": {
        "numpy.ma.median": {"cost": 5000, "returns": "number"},
        "median": {"cost": 5000, "returns": "number"}
      }
    }
    `
  script = """
    import numpy as np
    from numpy import *
    def masked(stack):
        for i in range(5):
            sky = np.ma.median(stack, 0)
            sky[i] = 0
            print(sky)
    def plain(stack):
        for i in range(5):
            sky = median(stack, 0)
            sky[i] = 0
            print(sky)
    def level(stack):
        for i in range(5):
            print(np.ma.median(stack))
    """
  expect report_on("sky.py", script, settings) == """
    #1 sky.py:15:15: np.ma.median(stack)
       Saves about 20,000 operations.
       Move it out of 1 loop, to just before `for i in range(5)` on line 14.

    2 calculations look repeated but can't move. Add --explain to see why.

    """
}

test "a method's declaration doesn't move an imported function" with scenarios {
  settings = `{"pure": {".get": {"cost": 2}, ".copy": {"cost": 9}}}`
  script = """
    try:
        import requests
    except ImportError:
        requests = None
    from . import copy
    def poll(url):
        for i in range(5):
            print(requests.get(url))
    def back_up(a, b):
        for i in range(5):
            copy(a, b)
    def look_up(header):
        for i in range(5):
            print(header.get("GAIN"))
    """
  expect report_on("poll.py", script, settings) == """
    #1 poll.py:14:15: header.get("GAIN")
       Saves about 8 operations.
       Move it out of 1 loop, to just before `for i in range(5)` on line 13.

    1 calculation looks repeated but can't move. Add --explain to see why.

    """
}

test "an optional import's functions are declared as a plain one's are" with scenarios {
  script = """
    try:
        import numpy as np
    except ImportError:
        np = None
    def level(dark):
        for i in range(5):
            print(np.median(dark))
    """
  expect report_on("optional.py", script, numpy_settings) == """
    #1 optional.py:7:15: np.median(dark)
       Saves about 20,000 operations.
       Move it out of 1 loop, to just before `for i in range(5)` on line 6.

    """
}

test "after xp = np, any object's load or fromfunction counts as NumPy's" with scenarios {
  settings = `{"pure": {".load": {"cost": 100}, ".fromfunction": {"cost": 10}}}`
  passed = """
    import numpy as np
    xp = np
    def read(camera, log):
        for i in range(5):
            print(camera.load(log))
    def draw(camera, f):
        for i in range(5):
            print(camera.fromfunction(f))
    """
  plain = """
    import numpy as np
    def read(camera, log):
        for i in range(5):
            print(camera.load(log))
    def draw(camera, f):
        for i in range(5):
            print(camera.fromfunction(f))
    """
  expect report_on_all([("passed.py", passed), ("plain.py", plain)], settings) == """
    #1 passed.py:5:15: camera.load(log)
       Saves about 400 operations.
       Move it out of 1 loop, to just before `for i in range(5)` on line 4.
       Careful: line 5 reads a file. If that's an open file and not a path, each pass reads something new, so don't move it.

    #2 plain.py:4:15: camera.load(log)
       Saves about 400 operations.
       Move it out of 1 loop, to just before `for i in range(5)` on line 3.

    #3 plain.py:7:15: camera.fromfunction(f)
       Saves about 40 operations.
       Move it out of 1 loop, to just before `for i in range(5)` on line 6.

    1 calculation looks repeated but can't move. Add --explain to see why.

    """
}

test "after xp = np, xp.median can't be declared" with scenarios {
  settings = `
    {
      "pure": {
        "numpy.median": {"cost": 5000, "returns": "number"},
        ".median": {"cost": 5000, "returns": "number"}
      }
    }
    `
  script = """
    import numpy as np
    xp = np
    def level(dark):
        for i in range(5):
            print(xp.median(dark))
    """
  expect report_on("alias.py", script, settings, explains: true) == """
    No repeated work was found that's safe to move.

    These look repeated, but have to stay:

    alias.py:5:15: xp.median(dark)
       It stays inside `for i in range(5)` on line 4, because `xp.median(dark)` may have side effects.

    """
}

test "a call on one parameter stays in a loop that writes into another, unless that's separate"
    with scenarios {
  settings = `
    {
      "pure": {".mean": {"cost": 1000, "returns": "number"}},
      "separate_arrays": ["clean.image"]
    }
    `
  script = """
    def clean(image, dark):
        for y in range(100):
            image[y] = y - dark.mean()

    def subtract(image, dark):
        for y in range(100):
            image[y] = y - dark.mean()
    """
  expect report_on("streaks.py", script, settings, explains: true) == """
    #1 streaks.py:3:24: dark.mean()
       Saves about 99,000 operations.
       Move it out of 1 loop, to just before `for y in range(100)` on line 2.

    These look repeated, but have to stay:

    streaks.py:7:24: dark.mean()
       It stays inside `for y in range(100)` on line 6, because `image[y]` on line 7 may change `dark`.

    """
}
