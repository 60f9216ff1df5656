#!/bin/sh
# A script of 21,000 lines, with 3,000 in one loop, gets all of its advice in reasonable time.
set -e
python3 - > large.py <<'PY'
print("def long(p, q):\n out = []\n t = 0\n for i in range(9):\n  for j in range(9):")
for n in range(1000):
    print(f"   t += p[i] * q[{n}]\n   out.append(p[{n}] * j)\n   if j: x = p[j] * {n}")
for n in range(3000):
    print(f"def f{n}(p, q):\n out = []\n for i in range(9):\n  for j in q:\n   out.append(p[i] * j)\n return out")
PY
timeout 120 "$PROGRAM" large.py > report.txt

# In the long loop, each n has p[i] * q[n], its part q[n], and p[n]. Each short function has p[i].
test "$(grep -c '^#' report.txt)" -eq 6000

# The last link of a long chain needs each earlier one once, though every link reads the one before it twice.
python3 - > chain.py <<'PY'
print("def chain(a0):\n for i in range(9):")
for n in range(500):
    print(f"  a{n + 1} = a{n} + a{n}")
print("def renames(a0):\n for i in range(9):")
for n in range(20000):
    print(f"  a{n + 1} = a{n}")
print("  r = a20000 * 2")
PY
timeout 120 "$PROGRAM" chain.py > report.txt
test "$(grep -c '^#' report.txt)" -eq 501
test "$(grep -c 'It needs' report.txt)" -eq $((499 * 500 / 2 + 20000))

# With a comment on each of its sums and each short function's append, the first script only has p[n] left.
sed '/p\[i\]/s/$/  # hoist: keep/' large.py > kept.py
timeout 120 "$PROGRAM" kept.py > report.txt
test "$(grep -c '^#' report.txt)" -eq 1000
