#!/bin/sh
# Plays the built program, $PROGRAM, through pipes.
set -eu

# The prompt has to arrive before the program waits for an order.
mkfifo orders replies
"$PROGRAM" --seed 7 < orders > replies &
exec 3> orders 4< replies
timeout 30 grep -q -m 1 'Season 1 of 16' <&4
echo quit >&3
wait $!

# The longest game that the options allow: the computer looks ahead to the end in every season.
yes wait | head -n 16 | "$PROGRAM" --seed 7 --foresight 16 > out
grep -q 'North wins by' out
"$PROGRAM" --seed 7 --foresight 16 --watch > out
grep -q 'The treaty has run its term' out

# Raising the foresight before the first season gives that same game, to the byte.
{ echo 'foresight 16'; yes wait | head -n 16; } | "$PROGRAM" --seed 7 --foresight 1 > raised
yes wait | head -n 16 | "$PROGRAM" --seed 7 --foresight 16 > out
test "$(sed '1,/^Floods to come/d' out | tail -n +2)" = "$(sed '1,/now looks/d' raised | tail -n +2)"

# A huge number is only a wrong one.
{ printf 'foresight '; head -c 5000000 /dev/zero | tr '\0' 9; } | "$PROGRAM" > out
grep -q '^Give a number from 1 to 16' out

# A line that's huge, or isn't text, is only a mistake.
{ head -c 5000000 /dev/zero | tr '\0' x; printf '\n\377\376\nwait\n'; } | "$PROGRAM" > out
test "$(grep -c "That isn't a command" out)" = 2
grep -q 'Season 2 of 16' out
