#!/bin/sh
# The teacher marks a file and moves it, with no run in between and no clue in its name. Only the
# file's inode and time of birth show where it came from, and the simulated disk has no such time.
set -eu
. "$(dirname "$0")/helpers.sh"

"$PROGRAM" init class > out
if [ "$(stat -c %W out)" = 0 ]; then
  echo "this disk keeps no times of birth" > "$SKIP_FILE"
  exit 0
fi

printf 'Sums\nEssay\n' > class/assignments.txt
for folder in Тарас/sums Тарас/essay Марія/sums Марія/essay; do
  mkdir -p "class/pupils/$folder"
  echo "$folder" > "class/pupils/$folder/1.jpg"
done
"$PROGRAM" collect class > out
sums=class/marking/Sums
essay=class/marking/Essay

# A page goes to another assignment, and a page and a comment go to another pupil.
echo 'his sums' > "$sums/Тарас #1 - 1.jpg"
mv "$sums/Тарас #1 - 1.jpg" "$essay"
echo 'her sums' > "$sums/Марія #1 - 1.jpg"
mv "$sums/Марія #1 - 1.jpg" "$sums/Тарас #1 - 1.jpg"
echo 'see me' > "$sums/Тарас #1 comments.txt"
mv "$sums/Тарас #1 comments.txt" "$sums/Марія #1 comments.txt"
"$PROGRAM" return class > out
expect_count 0 '^returned'
expect_count 3 '^left alone: .* may be '

mv "$sums/Марія #1 comments.txt" "$sums/Тарас #1 comments.txt"
mv "$sums/Тарас #1 - 1.jpg" "$sums/Марія #1 - 1.jpg"
mv "$essay/Тарас #1 - 1.jpg" "$sums"

# An editor that saves by renaming frees an inode, which the next file that it saves may get.
for name in 'Марія #1 - 1.jpg' 'Тарас #1 comments.txt' 'Марія #1 comments.txt'; do
  echo "good, $name" > "$essay/.saving"
  mv "$essay/.saving" "$essay/$name"
done

"$PROGRAM" return class > out
expect_count 6 '^returned'
expect_count 0 '^left alone'
expect_file 'class/pupils/Тарас/sums/1 (attempt 1, marked).jpg' 'his sums'
expect_file 'class/pupils/Тарас/sums/1 (attempt 1, comments).txt' 'see me'
expect_file 'class/pupils/Марія/sums/1 (attempt 1, marked).jpg' 'her sums'
