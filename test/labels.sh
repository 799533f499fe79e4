#!/bin/sh
# Surveys the demo in each layout, and then 100,000 samples in one folder.
set -e
demo=$(dirname "$0")/../demo

# Labels change how tasks are named, and so the widths of columns, but nothing else.
survey() { "$PROGRAM" "$1" "$2" --top 100 | sed 's|samples/|sample=|g' | tr -s ' '; }
for layout in by_sample by_stage flat; do python3 "$demo/make_run.py" $layout 3000 $layout; done
survey "$demo/plan.txt" by_sample > expected
grep -q '^Run of 3,001 tasks' expected
grep -qx 'Impossible orderings: 12' expected
survey "$demo/by_stage.txt" by_stage | cmp - expected
survey "$demo/flat.txt" flat | cmp - expected

python3 "$demo/make_run.py" large 100000 flat
timeout 60 "$PROGRAM" "$demo/flat.txt" large > report
grep -q '^Run of 100,001 tasks' report
grep -qx "Retries: $(find large -name '*.start.2' | wc -l)" report
grep -qx 'Missing markers: none' report
grep -A2 '^Stragglers' report | grep -q 'align  *sample=s95000 '
