#!/bin/sh
# Links, pipes and hostile names on a real file system, which the survey has to leave as they are.
set -e
printf 'stage work\nstart start\nend done\n' > plan
hostile=$(printf 'bad\377\n\033[2J')
mkdir -p run/plain run/pipe run/linked "run/$hostile"
mkfifo run/pipe/done
ln -s nowhere run/linked/done
ln -s . run/loop
ln -s run shortcut
touch -d @1000 run/plain/start run/pipe/start run/linked/start "run/$hostile/start"
touch -d @1010.2509 run/plain/done run/pipe/done
touch -h -d @1060 run/linked/done

snapshot() { find run -printf '%p %T@ %C@ %m %s\n' | sort; }
snapshot > before
"$PROGRAM" plan run > report
snapshot | cmp - before

grep -q '^  work  *5  *3  00:00:10.250  00:01:00.000$' report
grep -q "^  loop  a link, which isn't followed$" report
grep -q '^  work  *loop  *no start and no end$' report
grep -q '^  work  *bad.*2J  *no end, started 1970-01-01 00:16:40.000$' report
if grep -q "$(printf '\033')" report; then echo "an escape reached the terminal"; exit 1; fi

# The run itself may be named by a link.
"$PROGRAM" plan shortcut | cmp - report

if "$PROGRAM" plan run > /dev/full 2> err; then echo "lost output went unnoticed"; exit 1; fi
