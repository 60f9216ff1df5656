#!/bin/sh
# The built program gives the right advice in reasonable time on four large inputs: a long script, the same script
# with kept lines, long chains of named steps, and values that pass through thousands of functions.
set -e

advise() { timeout 120 "$PROGRAM" "$@" > report.txt; }
expect_entries() { test "$(grep -c '^#' report.txt)" -eq "$1"; }

# 1. A script of 21,000 lines, with 3,000 in one loop, gets all of its advice.
python3 - > large.py <<'PY'
print("def long(p, q):\n out = []\n t = 0\n for i in range(9):\n  for j in range(9):")
for n in range(1000):
    print(f"   t += p[i] * q[{n}]\n   out.append(p[{n}] * j)\n   if j: x = p[j] * {n}")
for n in range(3000):
    print(f"def f{n}(p, q):\n out = []\n for i in range(9):\n  for j in q:\n   out.append(p[i] * j)\n return out")
PY
advise large.py

# In the long loop, each n has p[i] * q[n], its part q[n], and p[n]. Each short function has p[i].
expect_entries 6000

# 2. With a comment on each of its sums and each short function's append, the first script only has p[n] left.
sed '/p\[i\]/s/$/  # hoist: keep/' large.py > kept.py
advise kept.py
expect_entries 1000

# 3. The last link of a long chain needs each earlier one once, though every link reads the one before it twice.
python3 - > chain.py <<'PY'
print("def chain(a0):\n for i in range(9):")
for n in range(500):
    print(f"  a{n + 1} = a{n} + a{n}")
print("def renames(a0):\n for i in range(9):")
for n in range(20000):
    print(f"  a{n + 1} = a{n}")
print("  r = a20000 * 2")
PY
advise chain.py
expect_entries 501
test "$(grep -c 'It needs' report.txt)" -eq $((499 * 500 / 2 + 20000))

# 4. An iterator, a file and a module are each followed through 3,000 functions, whichever is defined first.
python3 - > routes.py <<'PY'
print("import requests\nlogs = []\ngains = [[1]]")
for n in range(3000):
    print(f"def make{n}(p): return make{n + 1}(p)")
    print(f"def give{n + 1}(log, http): give{n}(log, http)")
print("def make3000(p): return zip(p, p)\ngive3000(open('red.txt'), requests)")
print("def give0(log, http):\n logs.append(log)\n for i in range(9): print(http.get(0))")
for call in ("make0(p)", "sum(logs[0])", "sum(gains[0])"):
    print(f"def show(p):\n for i in range(9): print({call})")
PY
echo '{"pure": {"make0": {"cost": 5}, "sum": {"cost": 5}, ".get": {"cost": 5}}}' > routes.json
advise -s routes.json routes.py
test "$(grep '^#' report.txt | cut -d ' ' -f 3)" = 'sum(gains[0])'
