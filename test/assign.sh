#!/bin/sh
# Sets homework with the built program, whose limits let it read worksheets and the time zone from
# outside the class, and with real links and file times.
set -eu
. "$(dirname "$0")/helpers.sh"

export TZ=EET-2EEST,M3.5.0/3,M10.5.0/4
"$PROGRAM" init class > out
printf 'Дроби = дз 5\n' > class/assignments.txt
olena=class/pupils/Олена
taras=class/pupils/Тарас
mkdir "$olena" "$taras" class/pupils/Марко desk
echo blank > desk/sheet.txt

# None of these can be a worksheet, and the pipe mustn't be waited for.
echo hers > "$olena/IMG.jpg"
cp -p "$olena/IMG.jpg" desk/copy
ln -s "../$olena/IMG.jpg" desk/soft
ln -s ../../../desk/sheet.txt "$taras/planted"
mkfifo desk/pipe
for file in desk/copy desk/soft desk/pipe "$taras/planted"; do
  expect_exit 1 assign class Дроби desk/sheet.txt "$file"
done
ln "$olena/IMG.jpg" desk/hard
expect_exit 1 assign class Дроби desk/hard
expect_exit 2 assign class Дроби --due '2027-03-28 03:30'
[ ! -e "$olena/Дроби" ] || fail "something was set"
rm "$olena/IMG.jpg" "$taras/planted"

ln -s ../Олена "$taras/Дроби"
expect_exit 1 assign class Дроби "$PWD/desk/sheet.txt" --due '2020-01-05 18:00'
expect_text 'pupils/Тарас/Дроби'
[ "$(cd "$olena" && find . -type f | sort)" = './Дроби/due 2020-01-05 18.00 UTC+0200.txt
./Дроби/sheet.txt' ] || fail "a link was followed"
rm "$taras/Дроби"
ln -s sheet.txt desk/link.txt
expect_exit 0 assign class Дроби desk/link.txt
[ "$(grep '^gave' out)" = 'gave pupils/Тарас/Дроби/link.txt
gave pupils/Тарас/Дроби/due 2020-01-05 18.00 UTC+0200.txt' ] || fail "only Тарас needed anything"

echo hers > "$olena/Дроби/IMG.jpg"
touch -d '2020-01-05 18:00:59' "$olena/Дроби/IMG.jpg"
echo his > "$taras/Дроби/link.txt"
touch -d '2020-01-05 18:01:00' "$taras/Дроби/link.txt"
expect_exit 0 collect class
expect_exit 0 list class
[ "$(cat out)" = 'Дроби
  Марко  missing   overdue since 2020-01-05 18:00
  Олена  unmarked  #1 unmarked
  Тарас  unmarked  #1 unmarked, late' ] || fail "the list is wrong"

# A zone that's given by name is read from the machine's own files.
if [ -e /usr/share/zoneinfo/Europe/Warsaw ]; then
  export TZ=Europe/Warsaw
  expect_exit 0 list class
  expect_text 'overdue since 2020-01-05 17:00'
fi
unset TZ
expect_exit 0 list class
