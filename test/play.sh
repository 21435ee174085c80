#!/bin/sh
# Plays the built game, $PROGRAM. It runs in an empty folder.
set -e

expect_text() {
  grep -qF -- "$2" "$1" || { echo "expected '$2' in $1, but got: $(tail -n 40 "$1")"; exit 1; }
}

# The README's example of a cut, over pipes. The question has to arrive before its answer is sent.
mkfifo to_game from_game
"$PROGRAM" --seed 7 < to_game > from_game &
exec 3> to_game 4< from_game
printf 'mark k2 k3 l2 m4\ncut\n' >&3
timeout 20 sed '/^Cut? (yes\/no)$/q' <&4 > question
expect_text question 'Felling 4 trees pays $1,663: K2 K3 L2 M4'
expect_text question 'WARNING: this would isolate 2 dens.'
expect_text question 'Cut? (yes/no)'
printf 'yes\nnext\nquit\n' >&3
cat <&4 > rest
wait $!
expect_text rest 'Timber! The mill pays $1,663, and you have $2,063.'
expect_text rest '=== Survey of year 1 ==='

# A forester who does nothing goes broke, and the same seed gives the same game.
printf 'next\nyes\n' > idle
"$PROGRAM" --seed 7 < idle > first
"$PROGRAM" --seed 7 < idle > second
cmp first second
expect_text first 'the woodlot is sold'

# Broken UTF-8, a line of 10 MB and 20,000 commands don't stop the game.
{
  printf 'look \377\376\n'
  head -c 10000000 /dev/zero | tr '\0' x
  echo
  yes 'route c4 l6' | head -n 20000
  echo quit
} | "$PROGRAM" --seed 7 > flood
expect_text flood "isn't a plot"
expect_text flood "isn't a command"
expect_text flood 'You leave the wood'

# A sale of a million plots counts each one once, whether it's refused or goes through.
for plots in 'c4 a1' 'd4 c1'; do
  printf 'sell '
  yes "$plots" | head -n 500000 | tr '\n' ' '
  echo
done | "$PROGRAM" --seed 7 > sales
test "$(grep -c '^Not [A-N]' sales)" = 2
expect_text sales 'Timber! The mill pays $1,310, and you have $1,710.'
