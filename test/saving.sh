#!/bin/sh
# Saves and resumes games with the built program, $PROGRAM, on a real disk.
set -eu

# Starts a game that reads from 3 and writes to 4.
start_game() {
  mkfifo orders replies
  timeout 60 "$PROGRAM" --seed 194 < orders > replies &
  exec 3> orders 4< replies
}

# Fails unless the game leaves at once, with 0.
quit_game() {
  echo quit >&3
  wait $!
  rm orders replies
}

# Gives the running game a line, and waits for the line of its answer that has the pattern.
ask() {
  echo "$1" >&3
  : > answer
  while IFS= read -r line <&4; do
    printf '%s\n' "$line" >> answer
    case $line in *"$2"*) return ;; esac
  done
  return 1
}

# While the file's folder is away, play goes on. Once it's back, the next season catches up.
mkdir keep
start_game
ask 'save keep/a.txt' 'Saved to keep/a.txt.'
mv keep away
ask wait 'Season 2 of 16'
test "$(tail -n 2 answer | head -n 1)" = "Couldn't save to keep/a.txt: no such file or folder."
grep -q 'A   B   C' answer
test ! -e keep
mv away keep
ask wait 'Season 3 of 16'
test "$(tail -n +6 keep/a.txt)" = "$(printf 'reinforce M4, wait\nreinforce C4, wait')"
quit_game

# A new foresight stands while the folder is away, and the next season writes it.
rm keep/a.txt
start_game
ask 'save keep/a.txt' 'Saved to keep/a.txt.'
mv keep away
ask 'foresight 1' 'North now looks'
test "$(cat answer)" = "Couldn't save to keep/a.txt: no such file or folder.
North now looks 1 flood ahead."
mv away keep
ask wait 'Season 2 of 16'
test "$(tail -n +4 keep/a.txt)" = "$(printf 'foresight 1\nundone 0\nwait, wait')"
quit_game

# Whatever takes the file's name is left alone, however large, and no write waits for a pipe.
start_game
ask 'save own.txt' 'Saved to own.txt.'
rm own.txt
mkfifo own.txt
ask 'save own.txt' "Couldn't save to own.txt: it's a pipe"
rm own.txt
mkdir own.txt
ask 'save own.txt' "Couldn't save to own.txt: it's a folder."
rmdir own.txt
truncate -s 1G own.txt
ask 'save own.txt' 'something else has changed it'
rm own.txt

# A link that leads to no file gets one, and is then followed.
ln -s target.txt own.txt
ask wait 'Season 2 of 16'
ask wait 'Season 3 of 16'
test -L own.txt
test "$(wc -l < target.txt)" -eq 7
quit_game

# Any path can be saved to and resumed, even one that isn't text.
for name in "$PWD/whole path.txt" ../above.txt "$(printf 'caf\351')"; do
  (
    cd keep
    printf 'save %s\nwait\n' "$name" | "$PROGRAM" > /dev/null
    "$PROGRAM" --resume "$name" < /dev/null | grep -q 'Season 2 of 16'
  )
done

# A folder and a broken link have their names already.
ln -s nowhere link
printf 'save keep\nsave link\n' | "$PROGRAM" > out
test "$(grep -c 'already exists' out)" = 2
test ! -e nowhere

# The longest game is resumed, and taken back to the treaty's signing.
{ echo 'save long.txt'; yes wait | head -n 16; } | "$PROGRAM" --seed 7 --foresight 16 > out
yes undo | head -n 17 | "$PROGRAM" --resume long.txt > out
test "$(grep -c 'is taken back' out)" = 16
test "$(tail -n 1 long.txt)" = 'undone 16'

# A file with no end is only a bad file, and a huge name is only a failed save.
status=0
timeout 30 "$PROGRAM" --resume /dev/zero 2> errors || status=$?
test $status = 1
grep -q '/dev/zero: line 1: ' errors
{ printf 'save '; head -c 5000000 /dev/zero | tr '\0' x; printf '\nwait\n'; } | "$PROGRAM" > out
grep -q "^Couldn't save to xxx" out
grep -q 'Season 2 of 16' out
