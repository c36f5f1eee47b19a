#!/bin/sh
# A term's work in one go: 30 pupils, 10 assignments, three pages each, and one long video.
set -eu
. "$(dirname "$0")/helpers.sh"

"$PROGRAM" init class > out
for number in $(seq 10); do
  echo "Вправа $number = exercise $number" >> class/assignments.txt
  for pupil in $(seq 30); do
    folder="class/pupils/Учень $pupil/vprava $number"
    mkdir -p "$folder"
    for page in 1 2 3; do echo "$pupil $number $page" > "$folder/IMG_$page.jpg"; done
  done
done
truncate -s 100M 'class/pupils/Учень 1/vprava 1/video.mp4'

"$PROGRAM" collect class > out
expect_count 901 '^collected'

# Everybody gets the same comment.
for file in class/marking/*/*; do echo good >> "$file"; done
"$PROGRAM" return class > out
expect_count 1201 '^returned'

"$PROGRAM" list class > out
expect_count 300 'returned  #1 returned$'

# The next term's is all set, with a worksheet and a due time that's past.
for number in $(seq 11 20); do
  echo "Вправа $number" >> class/assignments.txt
  echo "questions $number" > sheet.txt
  "$PROGRAM" assign class "Вправа $number" sheet.txt --due 2020-01-05 > out
  expect_count 60 '^gave'
  expect_count 30 '^gave.*/sheet.txt$'
done
for file in class/pupils/*/'Вправа 11/sheet.txt'; do echo "$file" >> "$file"; done

"$PROGRAM" collect class > out
expect_count 30 '^collected'
"$PROGRAM" list class > out
expect_count 30 'late$'
expect_count 270 'overdue since 2020-01-05 23:59$'
