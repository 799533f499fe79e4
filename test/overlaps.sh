#!/bin/sh
# 20,000 tries that all overlap, then as many reruns with no start, and as many retries after them.
set -e
cat > plan <<'PLAN'
stage fit
  in s*
  start try-*/started
  end try-*/done
stage merge
  in .
  start m.start*
  end m.done*
  after fit
PLAN

python3 - <<'PYTHON'
import os


def touch(name, second):
    path = f"run/{name}"
    os.makedirs(os.path.dirname(path), exist_ok=True)
    open(path, "x").close()
    os.utime(path, (second, second))


for n in range(20_000):
    touch(f"s1/try-{n}/started", n)
    touch(f"s1/try-{n}/done", 86_400 - n)
    touch(f"s2/try-{n}/done", n)
    touch(f"m.start{n}", 86_400 + 9 * n)
    touch(f"m.done{n}", 86_400 + 9 * n + 9 * (n % 2))
PYTHON

timeout 60 "$PROGRAM" plan run --round second > report
grep -q '^  fit  *s1  *20000 ' report
grep -qx 'Impossible orderings: none' report
grep -q '^  working  *2d 01:00:00 ' report
grep -q '^  waiting  *1d 01:00:00 ' report
grep -q '^  unknown  *00:00:00 ' report
