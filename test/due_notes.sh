#!/bin/sh
# Gives and replaces notes of due times on a real disk, where a pupil can have one open.
set -eu
. "$(dirname "$0")/helpers.sh"

umask 022
export TZ=EET-2EEST,M3.5.0/3,M10.5.0/4
"$PROGRAM" init class > out
echo Дроби > class/assignments.txt
mkdir class/pupils/Олена class/pupils/Тарас
hers=class/pupils/Олена/Дроби
his=class/pupils/Тарас/Дроби
winter='due 2099-01-15 18.00 UTC+0200.txt'
summer='due 2099-07-01 23.59 UTC+0300.txt'

"$PROGRAM" assign class Дроби --due '2099-01-15 18:00' > out
[ "$(stat -c %a "$hers/$winter")" = 644 ] || fail "a pupil's account couldn't read the note"

exec 3>> "$hers/$winter"
expect_exit 1 assign class Дроби --due 2099-07-01 3>&-
[ "$(ls -A "$hers")" = "$winter" ] || fail "an open note was replaced"
[ "$(ls -A "$his")" = "$summer" ] || fail "Тарас wasn't served"
echo 5/6 >&3
exec 3>&-

"$PROGRAM" assign class Дроби > out
[ "$(cat out)" = "gave pupils/Олена/Дроби/$summer" ] || fail "Олена only needed the new note"
"$PROGRAM" collect class > out
[ "$(cat out)" = "collected marking/Дроби/Олена #1 - $winter" ] || fail "only her answer is work"

if [ -e /usr/share/zoneinfo/Europe/Kyiv ]; then
  TZ=Europe/Kyiv "$PROGRAM" assign class Дроби > out
  [ ! -s out ] || fail "the notes were already right"
  TZ=America/Toronto "$PROGRAM" assign class Дроби > out
  [ "$(cat "$his"/*)" = 'Дроби is due 2099-07-01 16:59 UTC-0400' ] || fail "the zone is wrong"
fi
