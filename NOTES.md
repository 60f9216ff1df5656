# Notes

## Rules that must always hold
The known limits are numbered in README.md, which also lists what's taken on trust.
1. A calculation is never moved out of a loop that may change one of its inputs, under any name. Known limits 1 and 2 are exceptions, for some files and random draws.
2. A function that I haven't declared free of side effects is never moved: not with what contains its call, not by way of a call that README.md lists as running its first argument, and not because a method of its name is declared. Known limit 3 is an exception, for a function that's passed to any other declared call.
3. No saving is counted twice, whether it's from a part of a larger expression or from a named step that several entries need, and no expression is suggested twice.
4. A calculation goes as far out as these rules allow, and the largest saving comes first. That goes by the settings that were matched (known limits 6 and 7).
5. A list or an array that my script fills in afresh on each pass is never shared between passes without a warning.
6. An iterator or an open file that the script visibly makes is never shared between passes, or read fewer times, because a function returned it or a global collection held it.
7. An output or an axis that's noticed in a NumPy call is noticed after `import *`, from pylab and in `numpy.ma` too.
8. If I carry out an entry with just the steps that it lists, and heed its cautions, each read of a name still gets the value that it got before, apart from known limit 4.
9. The report never tells me to move code that I've kept, as an entry or as a step that an entry needs.
10. Any loop's place that the report prints works as a key in the settings.
11. My scripts are only read. They're never run or changed.

## Other rules
### Loops and their sizes
- A single loop counts, as do `while` loops and comprehensions.
- A loop's size comes from its place, then from its code, as in `range(4)`, then from what it loops over, and then from its variable. `frames` also matches `enumerate(frames)` and `range(len(frames))`, and `width` matches `range(width)`.
- A place matches each script whose path ends with it, by whole names, so `a/run.py:2` matches old/a/run.py and not data/run.py. The key with the most folders wins, and in a tie the larger size.
- A loop's key that starts with `/` only matches that whole path, and the root counts as one of its folders. The folder `.` is ignored, a doubled `/` counts as one, and `..` is a name like any other.
- A `while` loop's key in the settings is its condition. Code in a key is spaced in the standard way, as in `range(n - 1)`.

### Declared calls
- Pure functions and separate arrays are declared for the whole run.
- A function may also be declared by the name that the script writes, apart from known limit 6.
- A result that's declared a `"number"` counts as an array in a call that gives an axis, such as `np.median(stack, axis=0)` or `np.ma.median(stack, 0)`.
- After `from . import copy`, the function's full name is `__package__.copy`.
- A lambda is declared by the name that it's assigned to. A script's function that has a builtin's name is declared as `__main__.NAME`.
- A method's declaration, such as `.copy`, doesn't cover a call on anything that the script shows may be an import: by way of a variable, a conditional, a collection, an attribute, or an argument or result of its own functions. Along those routes, anything of NumPy's but its modules is taken to be data.
- Well-known functions such as `len` and `range` (src/library.stet) are known to change nothing, so they hold nothing else back, even if they aren't declared. But `dict(a)` is taken to depend on later changes to `a`.
- Any other undeclared call, and a `yield`, `await`, `with` or `import`, may change everything that the function didn't make and keep to itself. A `yield` or an `await` may also change its separate arrays, since its caller runs meanwhile.
- A pure function's inputs include the globals that it can see and its module's state. Those of the builtins, math, cmath, statistics, itertools, NumPy and SciPy have only their arguments, apart from `open`, `input`, `numpy.random`, `scipy.io`, `numpy.memmap`, README.md's four readers of NumPy's, and those that see variables, as `eval` does.
- A declared call counts as undeclared if it's given an undeclared function, lambda or method of the script's (directly, or by way of variables and conditionals), `**`, or a keyword such as `out`, `inplace` or `key`. So does a NumPy function or array method that's given `out` by position, as in `np.add(a, b, a)`. `map`, `filter`, `iter` and `open` can't be declared, nor can `.open` or `gzip.open` and its like.
- After NumPy's or pylab's `import *`, a builtin such as `sum` or `max` may be NumPy's. So `max(a, b)` counts as giving an axis, and `max(a, b, c)` an output.
- A first argument is known to be a declared function if it's a declared name or method, or a conditional or a variable that's only ever given those. A variable that several functions share has to be assigned just once, and one that has a builtin's name isn't followed.
- README.md's listed calls are recognized under an alias, after their module's `import *`, from an inner module such as `numpy.lib`, and from pylab. If the script passes their module around, as in `xp = np`, any object's method of that name counts too. One that comes through a module of my own isn't recognized.

### Iterators
- A script's function makes an iterator if it yields, or may return anything that's recognized as one when written in place, or a collection that holds one. That may be by way of variables, conditionals, collections or the script's other functions. So does any method that has the name of such a method of the script's.
- A call that makes an iterator, such as `itertools.product`, is recognized under an alias and after its module's `import *`.
- Once the script puts a recognized file or iterator in a global dict, list or tuple, anywhere and under any name, any of its items or keys may be that one. A declared call that's given the whole collection stays too.
- Looping over the result of an undeclared call may run a generator, so it counts as an undeclared call on each pass.
- A generator expression counts as a comprehension if a builtin such as `sum` uses it up at once, but not if a `key` or a call in another keyword runs before it's finished.

### Named steps
- A named step is a statement `name = value` in a loop, annotated or not. Unpacking, `a = b = 0`, `+=` and `:=` aren't steps. Its reach is the rest of its own block, at any depth. A `try`'s body and its `else` are separate blocks.
- A name isn't followed if:
  - It's read outside the reach of its steps, such as before the step, after the `if` that the step is in, or after the loop.
  - It's assigned again or deleted in the reach of a step whose value is read.
  - Another function, a lambda, a class or a generator that runs later uses the variable. A comprehension may.
  - It belongs to a class, or a function assigns to it as `global` or `nonlocal`. Nor is a top-level name that a class also gives to an attribute or a method.
  - The script may reach it without its name, as `locals()` and `eval` do.
- A followed name's step can leave a loop if it isn't kept, its value can leave, and nothing else in that loop assigns to the name or deletes it. So separate loops may use the same name.
- A top-level step stays if its annotation has an undeclared call or a side effect, or reads a name that the loop assigns, since Python runs the annotation there. In a function, an annotation never holds its step back.
- A name in a `case` pattern, as in `case ref.kind`, or in an annotation counts as a read. A step that nothing reads doesn't stop its name from being followed, even if the name is assigned again in its reach.
- A step that can leave the innermost loop doesn't stop a calculation from looking repeated, so `--explain` gives the calculation's other reason for staying.

### Kept lines
- Kept code isn't counted among the calculations that can't move, and is left out of `--explain`. It may still be named in another calculation's caution, or as the reason that it stays.
- Lines that brackets, a backslash or a string join count as one, whichever has the comment.
- On a header such as `if`, `while`, `for` or `def`, the comment keeps that line, and not the indented block below.
- The comment keeps nothing on a line of its own between statements, and in a string the words mean nothing.
- A kept step is an assignment that stays. A calculation that reads it may still leave a loop further in. One in the same innermost loop doesn't look repeated, and is neither counted nor explained.

### The report
- A move out of an `if`, a `try` or a `with` is suggested, with a caution that names the line of the last one, apart from known limit 5. Its saving assumes that it ran on every pass.
- If a calculation's result is handed to other code after the loop, it stays when that's surely a new list or array, and otherwise gets a caution.
- A calculation's caution about a file is its last, and names the first read that may be of an open file.
- No reason is given for staying inside a function, a lambda, a class or a generator expression, even if a loop surrounds that.
- Two cautions of an entry are the same if they have the same words and line.
- A calculation is quoted on one line, without its comments. A line break inside a string is shown as a space.
- A script that's named twice, by any path or link, is examined once. One that can't be read doesn't stop the advice for the others.
