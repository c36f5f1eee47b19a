#!/bin/sh
# Takes the built program, $PROGRAM, through what only a real kernel shows: open files, links, odd
# names, change times, inotify and signals. It runs in an empty folder.
set -eu
. "$(dirname "$0")/helpers.sh"

wait_for() {
  for _ in $(seq 300); do
    [ -e "$1" ] && return
    sleep 0.1
  done
  fail "$1 never appeared"
}

"$PROGRAM" init class > out
[ "$(stat -c %a class/marking)$(stat -c %a class/.homework)" = 700700 ] || fail "not private"
printf 'Дроби = fractions\nEssay\n' > class/assignments.txt
olena=class/pupils/Олена
taras=class/pupils/Тарас
mkdir "$olena" "$taras"

# Тарас tries to get at Олена's work, and has names that are long or aren't UTF-8.
echo hers > "$olena/essay.txt"
ln -s ../Олена/essay.txt "$taras/essay.txt"
ln -s ../Олена "$taras/essay"
mkfifo "$taras/essay.pipe"
long="дроби $(printf 'я%.0s' $(seq 120)).jpg"
echo long > "$taras/$long"
echo odd > "$taras/$(printf 'fractions \377.jpg')"

# An upload that's still open is left for later.
exec 3> "$olena/droby.jpg"
echo half >&3
"$PROGRAM" collect class > out 3>&-
expect_text 'waiting: pupils/Олена/droby.jpg is still arriving'
expect_text 'left alone: pupils/Тарас/essay.txt is a link'
"$PROGRAM" place class Дроби pupils/Олена/droby.jpg > out 3>&-
expect_text 'waiting: pupils/Олена/droby.jpg is still arriving'
[ "$(ls class/marking/Essay | grep -c Тарас)" = 0 ] || fail "a link was followed"
echo whole >&3
exec 3>&-

# A change that keeps the size and the modification time is still noticed.
touch -r "$olena/essay.txt" stamp
echo HERS > "$olena/essay.txt"
touch -r stamp "$olena/essay.txt"
for copy in class/marking/Дроби/Тарас*.jpg; do echo marked >> "$copy"; done
"$PROGRAM" return class > out
expect_file 'class/marking/Essay/Олена #2 - essay.txt' HERS
expect_file 'class/marking/Дроби/Олена #1 - droby.jpg' "$(printf 'half\nwhole')"
expect_file "$taras/$(printf 'fractions \377 (attempt 1, marked).jpg')" "$(printf 'odd\nmarked')"
expect_file "$taras"/дроби*'(attempt 1, marked).jpg' "$(printf 'long\nmarked')"

# Feedback isn't written through a link that has taken the place of the work's folder.
mkdir "$taras/essay 2"
echo his > "$taras/essay 2/1.txt"
"$PROGRAM" collect class > out
echo 'his, marked' > 'class/marking/Essay/Тарас #1 - 1.txt'
rm -r "$taras/essay 2"
ln -s ../Олена "$taras/essay 2"
"$PROGRAM" return class > out && fail "the link wasn't reported"
[ "$(ls "$olena")" = "$(printf 'droby.jpg\nessay.txt')" ] || fail "feedback went through a link"
rm "$taras/essay 2"

# The watcher is woken by the kernel, long before it would look by itself.
timeout 120 "$PROGRAM" watch class --collect-after 1s --return-after 1s > out &
watcher=$!
trap 'kill $watcher 2> /dev/null || true' EXIT
wait_for "$taras/essay 2/1 (attempt 1, marked).txt"
sleep 2
echo good > 'class/marking/Essay/Олена #2 comments.txt'
wait_for "$olena/essay (attempt 2, comments).txt"
kill -TERM $watcher
wait $watcher
trap - EXIT
