#!/bin/sh
# Tries the built program, $PROGRAM, on real files and pipes. It runs in an empty folder.
set -eu

printf 'Long: qwqe\nInner: wq\nTap: qq\n' > book
printf 'qqqwqe' > dance
"$PROGRAM" judge book dance > whole
grep -q '^SCORE  *45$' whole

# The pauses cut the dance in the middle of moves.
{ printf q; sleep 0.2; printf qqw; sleep 0.2; printf qe; } | "$PROGRAM" judge book > pieces
cmp whole pieces

# A byte order mark is skipped when standard input is a file, and when a pipe cuts it up.
printf '\357\273\277qqqwqe' > marked
"$PROGRAM" judge book < marked > pieces
cmp whole pieces
{ printf '\357'; sleep 0.2; printf '\273'; sleep 0.2; printf '\277'; sleep 0.2; cat dance; } |
  "$PROGRAM" judge book > pieces
cmp whole pieces

# These cut a name's letter, a CR LF and a move.
printf '@Zo\303\253\r\nqqqwqe\r\n' | "$PROGRAM" contest book > whole
grep -qx '    1  Zoë        45  45' whole
{ printf '@Zo\303'; sleep 0.2; printf '\253\r'; sleep 0.2; printf '\nqqqw'; sleep 0.2; printf qe; } |
  "$PROGRAM" contest book > pieces
cmp whole pieces

code=0
echo qx | "$PROGRAM" judge book 2> error || code=$?
[ "$code" = 1 ]
grep -q "step 2 is 'x'" error

# The rehearsal would use up the pipe, and leave no dance to score.
code=0
cat dance | "$PROGRAM" judge book --rehearsal /dev/stdin > shared 2> error || code=$?
[ "$code" = 2 ]
[ ! -s shared ]
grep -q 'the rehearsal and the dance are the same pipe' error

# This dancer won't take the last step until the first move has been spotted.
mkfifo spotted
{ printf qq; timeout 20 cat spotted > first; printf q; } | "$PROGRAM" spot book | {
  read -r line
  [ "$line" = '1-2 Tap' ]
  timeout 20 sh -c 'echo seen > spotted'
  cat > rest
}
grep -qx seen first
grep -qx '2-3 Tap' rest
