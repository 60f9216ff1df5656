# Reviews

Bugs 1, 3 and 5 of the first review are fixed, and so are 1 and 2 of the second. The other ten are README.md's known limits. The owner has answered all eleven questions: the behavior stays as it is.

## 2027-01-07, at 60e9573

I read the code, and ran the built program on:
- `hoist: keep` on headers, on joined lines, after `;` and in strings, with CRLF, CR and a BOM. All were right.
- Empty, cut-short, undecodable and missing scripts, a folder, and a script named twice by a link. All were right.
- 1,069 modules of Python's library. None failed or took over 5 s.
- Styles of import, file readers, functions as arguments, guards around comprehensions, and long or deep loops. These found the bugs below.

NumPy and SciPy aren't on this machine, so what their calls do wasn't run. Each report below was seen.

### Bugs, worst first
Each script's first line gives the `pure` of its settings.

**1. After `from numpy import *`, a call that writes into its last argument is moved, and so is a reader of that array.**
```python
# {"multiply": {"cost": 100}, "median": {"cost": 5000, "returns": "number"}}
from numpy import *
def fade(a, gain):
    for i in range(5):
        multiply(a, gain, a)
        print(median(a))
```
- Right: both stay, since each pass changes `a` (NOTES.md rule 1, and its rule on `out` by position). `multiply` does stay if it's imported by name.
- Seen: both are to move to before the loop, with no caution. The gain would be applied once, and not five times.

**2. A file's read is moved out of the loop that rewrites that file.**
```python
# {"scipy.sparse.load_npz": {"cost": 900}}
from scipy import sparse
for i in range(5):
    m = sparse.load_npz("state.npz")
    sparse.save_npz("state.npz", m * 2)
```
- Right: it stays, as `np.load` does beside `np.save`. NOTES.md says that SciPy's and NumPy's functions have only their arguments as inputs "unless they read files".
- Seen: the read is to move to before the loop, with no caution. The file would end up doubled once, and not five times. The same happens to `np.fromregex` beside `np.savetxt`.

**3. An array that each pass changes is shared between passes, if its axis was given by position.**
```python
# {"numpy.ma.median": {"cost": 5000, "returns": "number"}}
import numpy as np
def blank(stack):
    for i in range(5):
        sky = np.ma.median(stack, 0)
        sky[i] = 0
        print(sky)
```
- Right: it stays, as it does with `axis=0`. README.md says that a `"number"` counts as an array in a call that gives an axis (see also NOTES.md rule 5).
- Seen: the median is to move, with no caution, so the blanked rows would pile up. The same happens to `median(stack, 0)` after `from numpy import *`.

**4. An undeclared function of the script's is moved inside a declared call, if another call returned it.**
```python
# {"average": {"cost": 100, "returns": "number"}}
import random
def average(f):
    return (f(0) + f(1)) / 2
def make(sigma):
    def noisy(x):
        return random.gauss(x, sigma)
    return noisy
model = make(1.0)
for trial in range(3):
    print(average(model))
```
- Right: it stays. NOTES.md says so of a call that's given an undeclared function of the script's "under any variable's name", and README.md only trusts one from an import, a parameter or a collection. Run as it stands, this prints three different numbers.
- Seen: `average(model)` is to move, with no caution, so every trial would get the same noise. The same happens to a declared `generic_filter(image, g, 3)` after `g = functools.partial(noisy, 1.0)`, or when it's given `self.fn` after `self.fn = noisy`.

**5. A method's declaration covers a module's function, if the import is optional.**
```python
# {".get": {"cost": 2}}
try:
    import requests
except ImportError:
    requests = None
def poll(url):
    for i in range(5):
        print(requests.get(url))
```
- Right: it stays, as it does after a plain `import requests`. An undeclared call stays put (SPEC.md), and a method's declaration "doesn't cover a module's function of that name" (NOTES.md).
- Seen: `requests.get(url)` is to move, with no caution. Likewise `.copy` moves `copy(a, b)` after `from . import copy`.

**6. A move out of a comprehension in an `elif` gets no caution.**
```python
# {}
def check(values, ref):
    if ref is None:
        print("none")
    elif any(v > ref[0] for v in values):
        print("high")
```
- Right: a caution that line 3 guards it, as there is for `if ref is not None and any(...)`. No statement can go just before an `elif`, and before the `if` it raises an error when `ref` is `None`.
- Seen: `ref[0]` is to move "to just before `for v in values` on line 5", with no caution. Nor is there one for `1 / n` in `(v * (1 / n) for v in out) if n else None`, after `n = len(rows)`.

**7. A loop of 2,000 chained steps, as a formula generator writes, takes three minutes.** Declare `{"numpy.sin": {"cost": 10}}`, and give it the script that this prints:
```python
print("import numpy as np\ndef f(a, b, frames):\n    for x0 in frames:")
for i in range(2000):
    print(f"        x{i+1} = np.sin(x{i}) * a + b")
```
- Right: seconds. With `"returns": "array"`, which is optional, the same report takes 0.2 s.
- Seen: 171 s and 1.1 GB. Twice the lines take about eight times as long. With no settings at all, 400 lines like `s['k1'] = max(s.get('k1', 0), r[1])` in one loop, after `s = {}`, take 33 s.

### For the owner to decide
The documents name or allow each of these, but each could hurt. Every move here was suggested with no caution.
- **Should a guessed size inside an entry be listed?** In a loop of 100 passes, `sum([v * v for v in dark])` "saves about 2,079 operations", and nothing says that `dark` was taken to have 10 items. Given a million, it saves 198,000,099, and goes from last to first. README.md says that a guessed loop is listed, but the last ticket lists only those around an entry.
- **Should calls that read variables from a string stay, as `eval` does?** Once declared, `numexpr.evaluate("frame - dark")` leaves `for frame in frames`, and `df.query("flux > @cut")` leaves `for cut in range(5)`.
- **Should other readers get a caution?** `pickle.load(f)` on a parameter is moved. So is `list(reader)`, even after `reader = csv.reader(open(path))`.
- **Should a list of percentiles count as an array?** Declared a `"number"`, `np.percentile(stack, [5, 95])` is moved, though each pass changes its result with `-=`.
- **Should `out` by position be noticed for SciPy's universal functions?** `scipy.special.erf(a, a)` is moved.
- **Should these moves warn that they can raise a new error?** `1 / len(xs)` leaves `for x in xs`, and then fails on an empty list. `1 / n` moves ahead of `check(n)`.

## 2027-01-07, at e487994

A second review of the same code, so the bugs above still stand. I ran the built program on:
- Settings that are empty or malformed, or have a BOM, a repeated key, a fraction or the largest numbers. All were right.
- Pipes as scripts, odd file names, 3,000 scripts at once, a full disk, and a folder with its own ast.py. All were right.
- The line, column and quote of 1,569 calculations in 596 modules of Python's library. All matched Python's parser.
- Changes through `match`, `except*` and `async for`, and long sums, strings and `elif` chains. I found nothing wrong.
- Iterators by other routes, random draws, scopes, several guards, spellings in the settings, and large tables. These found the bugs below.

Each report below was seen. NumPy, SciPy, OpenCV and xarray weren't run.

### Bugs, worst first
Each script's first line gives the `pure` of its settings. No move in 1 to 4 had a caution.

**1. A read from an open file is moved, if the file is in a global dict.**
```python
# {"list": {"cost": 5}, "itertools.islice": {"cost": 1}}
from itertools import islice
logs = {"red": open("red.txt")}
def show():
    for i in range(3):
        print(list(islice(logs["red"], 2)))
```
- Right: it stays, since each pass reads the next two lines (NOTES.md rule 1). It does stay if the dict is local, or if the file itself is the global. README.md says that `open` is recognized, and doesn't take a global's item on trust.
- Seen: the `list(...)` is to move to before the loop, so every pass would get the first two lines. With nothing declared, `[line for line in logs["red"]]` moves too. So does a read from a `zip` in such a dict.

**2. An iterator is shared between passes, if the script's function returns `itertools.product`.**
```python
# {"pixels": {"cost": 50}}
import itertools
def pixels(h, w):
    return itertools.product(range(h), range(w))
for frame in range(3):
    print(frame, list(pixels(2, 2)))
```
- Right: it stays, as it does after `return zip(...)`. NOTES.md says that a function that returns "a call such as `zip(a, b)`" makes an iterator.
- Seen: `pixels(2, 2)` is to move. I made that move, and frames 1 and 2 got no pixels. It also moves after `return np.ndindex(h, w)`, and after `pairs = zip(...)` and `return pairs`.

**3. A random draw of SciPy's is moved out of the loop that seeds it.**
```python
# {"scipy.stats.norm.rvs": {"cost": 50}}
import numpy as np
from scipy import stats
for seed in range(5):
    np.random.seed(seed)
    print(stats.norm.rvs(0, 1))
```
- Right: it stays, as a declared `np.random.normal(0, 1)` does. NOTES.md says that SciPy's functions have only their arguments as inputs unless they "draw random numbers". Bug 2 of the first review breaks that rule for files.
- Seen: the draw is to move to before the loop, so all five seeds would give one unseeded number.

**4. A calculation is moved to where its name means something else.**
```python
# {}
gain = 2
class Camera:
    gain = 100
    levels = [v * (gain + 1) for v in range(3)]
```
- Right: it stays or gets a caution (NOTES.md rule 9). The comprehension reads the global, and `levels` is `[0, 3, 6]`.
- Seen: `gain + 1` is to move to just before `for v in range(3)`. There it's 101, and a name that's given to it raises a NameError in the comprehension. Likewise, at the top level, `k + 1` is to leave `g = (v * (k + 1) for v in range(5))`, though `k` is first assigned on the next line.

**5. A table of 5,000 spectral lines, with one short loop, takes three minutes and 9 GB.** Give it no settings, and the script that this prints:
```python
print("LINES = [")
for i in range(5000):
    print(f"    {{'w': {i}.5, 'range': [1, {i}]}},")
print("""]
z = 0.01
for i, line in enumerate(LINES):
    line['id'] = i
    line['rest'] = line['w']
    line['w'] *= 1 + z
    lo, hi = line['range']
    line['width'] = (hi - lo) * (1 + z)""")
```
- Right: seconds. With `def first(): return LINES[0]` added at the end, the same report takes 0.3 s and 31 MB.
- Seen: 169 s and 9.0 GB. Twice the rows take about four times the time and memory. A plain loop with just the `*=` takes 2.3 GB.

**6. A function that's declared as the script writes it isn't matched.**
```python
# {"signal.convolve": {"cost": 50}}
from scipy import signal
def blur(flat, psf):
    for i in range(5):
        print(signal.convolve(flat, psf))
```
- Right: it moves, as `ndimage.convolve` does when it's declared in that way. README.md says to name a function "in full or as the script writes it".
- Seen: "No repeated work was found that's safe to move", and `--explain` says that `scipy.signal.convolve` isn't declared. The same happens to `datetime.strptime` after `from datetime import datetime`, and to `array` after `from numpy import array`.

**7. A loop's size is ignored if its key has double quotes.** Here the settings are `{"loops": {"data[\"frames\"]": 500}}`.
```python
def f(data, a, b):
    for frame in data["frames"]:
        print(a * b)
```
- Right: it saves 499. The key is what the loop is over, just as the script and the report write it, and NOTES.md only asks for standard spacing.
- Seen: it saves 9, and "The settings give no size" for `for frame in data["frames"]`. The key `data['frames']` works. A name with a micro sign, such as `µs`, is ignored too.

**8. A valid script is refused, if a lambda's f-string has a no-break space in a field.** Give it no settings, and the script that this prints:
```python
print("show = lambda words: f\"{'\u00a0'.join(words)}\"")
```
- Right: a report. Python runs the script, and hoist reads the same code as a `def`.
- Seen: it exits with 1, and says "Unable to avoid backslash in f-string expression part", with no line. The script has no backslash.

### For the owner to decide
The documents name or allow each of these, but each could hurt.
- **Should a caution name every guard that a move leaves?** It only names the last. After `if n == 0: continue` and `if v < 0: continue`, the caution for `1 / n` only names the test of `v`, which a reader would check and find harmless.
- **Should a top-level list count as handed to other code?** In a module that has just `n = 4` and `GRID = [[0] * n for _ in range(4)]`, `[0] * n` is to move with no caution. A script that imports `GRID` and fills it in would then have one row four times.
- **Should indexing a `defaultdict` count as a change?** A declared `len(seen)` leaves a loop whose `seen[k]` adds a key on each pass, with no caution.
- **Should `dst` count as `out` does, and `dim` as `axis` does?** A declared `cv2.blur(a, (3, 3), dst=a)` is moved. So is xarray's `cube.mean(dim="time")`, with README.md's `.mean` as a `"number"`, though each pass changes its result. Neither gets a caution.
- **Should more sizes count as spelled out?** `range(10**6)` is guessed to have 10 passes, and takes 200 without a word if the settings give `i` that size. `zip(range(4), frames)` takes the 200 of `frames`, and a `zip` of two sized names takes the first size and not the smaller. Each can change the ranking.
