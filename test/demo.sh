#!/bin/sh
# Surveys a made-up run of 20,000 tasks, and checks the printed figures against each other.
set -e
demo=$(dirname "$0")/../demo
python3 "$demo/make_run.py" run 20000
"$PROGRAM" "$demo/plan.txt" run > report

grep -q '^Run of 20,001 tasks' report
grep -qx "Retries: $(find run -name '*.start.2' | wc -l)" report
grep -A2 '^Stragglers' report | grep -q 'align  *samples/s19000 '
for unit in second minute; do "$PROGRAM" "$demo/plan.txt" run --round $unit > $unit; done

python3 - <<'PYTHON'
import re

sections = open("report").read().split("\n\n")


def rows(title, sections=sections):
    section = next(each for each in sections if each.startswith(title))
    return [re.split(" {2,}", line.strip()) for line in section.splitlines()[2:]]


def ms(length):
    parts = reversed(re.findall(r"\d+", length))
    return sum(int(n) * unit for n, unit in zip(parts, [1, 1000, 60_000, 3_600_000, 86_400_000]))


chain = rows("Chain of waits")
assert list(dict.fromkeys((row[0], row[1]) for row in chain)) == [
    ("index", "."), ("align", "samples/s19000"), ("call", "samples/s19000"), ("merge", "."),
]
totals = {row[0]: ms(row[1]) for row in rows("Time along the chain")}
span = totals.pop("span")
assert span == sum(totals.values()) == ms(re.search("over (.*)", sections[0])[1])
assert span == sum(ms(row[1]) for row in rows("Stages that held up"))
for kind, total in totals.items():
    assert total == sum(ms(row[3]) for row in chain if row[4].startswith(kind))

for unit, step, rest in [("second", 1000, ".000"), ("minute", 60_000, ":00.000")]:
    rounded = open(unit).read().split("\n\n")
    assert [each.count("\n") for each in rounded] == [each.count("\n") for each in sections]
    *parts, whole = [ms(row[1] + rest) for row in rows("Time along the chain", rounded)]
    assert sum(parts) == whole == (span + step // 2) // step * step
    assert all(abs(part - total) < step for part, total in zip(parts, totals.values()))
PYTHON
