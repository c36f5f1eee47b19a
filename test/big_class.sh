#!/bin/sh
# A term's work in one go: 30 pupils, 10 assignments, three pages each, and one long video.
set -eu

"$PROGRAM" init class > out
for number in $(seq 10); do
  echo "Вправа $number = exercise $number" >> class/assignments.txt
  for pupil in $(seq 30); do
    folder="class/pupils/Учень $pupil/vprava $number"
    mkdir -p "$folder"
    for page in 1 2 3; do echo "$pupil $number $page" > "$folder/IMG_$page.jpg"; done
  done
done
truncate -s 100M 'class/pupils/Учень 1/vprava 1/video.mp4'

"$PROGRAM" collect class > out
[ "$(grep -c '^collected' out)" = 901 ]

# Everybody gets the same comment.
for file in class/marking/*/*; do echo good >> "$file"; done
"$PROGRAM" return class > out
[ "$(grep -c '^returned' out)" = 1201 ]

"$PROGRAM" list class > out
[ "$(grep -c 'returned  #1 returned$' out)" = 300 ]

# The next term's is all set, with a worksheet and a due time that's past.
for number in $(seq 11 20); do
  echo "Вправа $number" >> class/assignments.txt
  echo "questions $number" > sheet.txt
  "$PROGRAM" assign class "Вправа $number" sheet.txt --due 2020-01-05 > out
  [ "$(grep -c '^gave' out) $(grep -c '^gave.*/sheet.txt$' out)" = '60 30' ]
done
for file in class/pupils/*/'Вправа 11/sheet.txt'; do echo "$file" >> "$file"; done

"$PROGRAM" collect class > out
[ "$(grep -c '^collected' out)" = 30 ]
"$PROGRAM" list class > out
[ "$(grep -c 'late$' out) $(grep -c 'overdue since 2020-01-05 23:59$' out)" = '30 270' ]
