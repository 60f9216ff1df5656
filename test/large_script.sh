#!/bin/sh
# A script of 21,000 lines, with 3,000 in one loop, gets all of its advice in reasonable time.
set -e
python3 - > large.py <<'PY'
print("def long(p, q):\n out = []\n t = 0\n for i in range(9):\n  for j in range(9):")
for n in range(1000):
    print(f"   t += p[i] * q[{n}]\n   out.append(p[{n}] * j)\n   if j: x = p[j] * {n}")
for n in range(3000):
    print(f"def f{n}(p, q):\n out = []\n for i in range(9):\n  for j in q:\n   out.append(p[i] * j)\n return out")
PY
timeout 120 "$PROGRAM" large.py > report.txt

# In the long loop, each n has p[i] * q[n], its part q[n], and p[n]. Each short function has p[i].
test "$(grep -c '^#' report.txt)" -eq 6000
