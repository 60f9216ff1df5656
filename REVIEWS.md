# Reviews

## 2027-01-07, at 60e9573

I read the code, and ran the built program on:
- `hoist: keep` on headers, on joined lines, after `;` and in strings, with CRLF, CR and a BOM. All were right.
- Empty, cut-short, undecodable and missing scripts, a folder, and a script named twice by a link. All were right.
- 1,069 modules of Python's library. None failed or took over 5 s.
- Styles of import, file readers, functions as arguments, guards around comprehensions, and long or deep loops. These found the bugs below.

NumPy and SciPy aren't on this machine, so what their calls do wasn't run. Each report below was seen.

### Bugs, worst first
Each script's first line gives the `pure` of its settings.

**1. After `from numpy import *`, a call that writes into its last argument is moved, and so is a reader of that array.**
```python
# {"multiply": {"cost": 100}, "median": {"cost": 5000, "returns": "number"}}
from numpy import *
def fade(a, gain):
    for i in range(5):
        multiply(a, gain, a)
        print(median(a))
```
- Right: both stay, since each pass changes `a` (NOTES.md rule 1, and its rule on `out` by position). `multiply` does stay if it's imported by name.
- Seen: both are to move to before the loop, with no caution. The gain would be applied once, and not five times.

**2. A file's read is moved out of the loop that rewrites that file.**
```python
# {"scipy.sparse.load_npz": {"cost": 900}}
from scipy import sparse
for i in range(5):
    m = sparse.load_npz("state.npz")
    sparse.save_npz("state.npz", m * 2)
```
- Right: it stays, as `np.load` does beside `np.save`. NOTES.md says that SciPy's and NumPy's functions have only their arguments as inputs "unless they read files".
- Seen: the read is to move to before the loop, with no caution. The file would end up doubled once, and not five times. The same happens to `np.fromregex` beside `np.savetxt`.

**3. An array that each pass changes is shared between passes, if its axis was given by position.**
```python
# {"numpy.ma.median": {"cost": 5000, "returns": "number"}}
import numpy as np
def blank(stack):
    for i in range(5):
        sky = np.ma.median(stack, 0)
        sky[i] = 0
        print(sky)
```
- Right: it stays, as it does with `axis=0`. README.md says that a `"number"` counts as an array in a call that gives an axis (see also NOTES.md rule 5).
- Seen: the median is to move, with no caution, so the blanked rows would pile up. The same happens to `median(stack, 0)` after `from numpy import *`.

**4. An undeclared function of the script's is moved inside a declared call, if another call returned it.**
```python
# {"average": {"cost": 100, "returns": "number"}}
import random
def average(f):
    return (f(0) + f(1)) / 2
def make(sigma):
    def noisy(x):
        return random.gauss(x, sigma)
    return noisy
model = make(1.0)
for trial in range(3):
    print(average(model))
```
- Right: it stays. NOTES.md says so of a call that's given an undeclared function of the script's "under any variable's name", and README.md only trusts one from an import, a parameter or a collection. Run as it stands, this prints three different numbers.
- Seen: `average(model)` is to move, with no caution, so every trial would get the same noise. The same happens to a declared `generic_filter(image, g, 3)` after `g = functools.partial(noisy, 1.0)`, or when it's given `self.fn` after `self.fn = noisy`.

**5. A method's declaration covers a module's function, if the import is optional.**
```python
# {".get": {"cost": 2}}
try:
    import requests
except ImportError:
    requests = None
def poll(url):
    for i in range(5):
        print(requests.get(url))
```
- Right: it stays, as it does after a plain `import requests`. An undeclared call stays put (SPEC.md), and a method's declaration "doesn't cover a module's function of that name" (NOTES.md).
- Seen: `requests.get(url)` is to move, with no caution. Likewise `.copy` moves `copy(a, b)` after `from . import copy`.

**6. A move out of a comprehension in an `elif` gets no caution.**
```python
# {}
def check(values, ref):
    if ref is None:
        print("none")
    elif any(v > ref[0] for v in values):
        print("high")
```
- Right: a caution that line 3 guards it, as there is for `if ref is not None and any(...)`. No statement can go just before an `elif`, and before the `if` it raises an error when `ref` is `None`.
- Seen: `ref[0]` is to move "to just before `for v in values` on line 5", with no caution. Nor is there one for `1 / n` in `(v * (1 / n) for v in out) if n else None`, after `n = len(rows)`.

**7. A loop of 2,000 chained steps, as a formula generator writes, takes three minutes.** Declare `{"numpy.sin": {"cost": 10}}`, and give it the script that this prints:
```python
print("import numpy as np\ndef f(a, b, frames):\n    for x0 in frames:")
for i in range(2000):
    print(f"        x{i+1} = np.sin(x{i}) * a + b")
```
- Right: seconds. With `"returns": "array"`, which is optional, the same report takes 0.2 s.
- Seen: 171 s and 1.1 GB. Twice the lines take about eight times as long. With no settings at all, 400 lines like `s['k1'] = max(s.get('k1', 0), r[1])` in one loop, after `s = {}`, take 33 s.

### For the owner to decide
The documents name or allow each of these, but each could hurt. Every move here was suggested with no caution.
- **Should a guessed size inside an entry be listed?** In a loop of 100 passes, `sum([v * v for v in dark])` "saves about 2,079 operations", and nothing says that `dark` was taken to have 10 items. Given a million, it saves 198,000,099, and goes from last to first. README.md says that a guessed loop is listed, but the last ticket lists only those around an entry.
- **Should calls that read variables from a string stay, as `eval` does?** Once declared, `numexpr.evaluate("frame - dark")` leaves `for frame in frames`, and `df.query("flux > @cut")` leaves `for cut in range(5)`.
- **Should other readers get a caution?** `pickle.load(f)` on a parameter is moved. So is `list(reader)`, even after `reader = csv.reader(open(path))`.
- **Should a list of percentiles count as an array?** Declared a `"number"`, `np.percentile(stack, [5, 95])` is moved, though each pass changes its result with `-=`.
- **Should `out` by position be noticed for SciPy's universal functions?** `scipy.special.erf(a, a)` is moved.
- **Should these moves warn that they can raise a new error?** `1 / len(xs)` leaves `for x in xs`, and then fails on an empty list. `1 / n` moves ahead of `check(n)`.
