#!/bin/sh
# The built program gives advice on a real file, without running it or changing it.
set -e
cat > script.py <<'PY'
open("ran", "w").close()
k = 3
for i in range(5):
    print(k * 2, i)
PY
cp script.py before.py
"$PROGRAM" script.py > report.txt
grep -q '^#1 script.py:4:11: k \* 2$' report.txt
test ! -e ran
cmp script.py before.py
