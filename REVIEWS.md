# Reviews

Bugs 1, 2, 4, 5 and 10 have since been fixed, and an ignored page that's saved under a new name is now
held. The rest are open.

## 2027-01-08, at d63da88

I read the code, and ran the built program on a real disk. These went as they should:

- the ticket's seven cases, clock changes, odd and unknown zones, and the years 0 and 9999
- links and pipes in place of notes, folders and worksheets, and a ledger that's cut short
- names that are very long or aren't UTF-8, and assignments.txt with a BOM and CR LF
- `assign` during `watch`, and 150 pairs of `assign` at once, killed at random. The next run always
  left one worksheet and one note. A kill can leave a hidden `.saving~` file, which isn't collected.
- 30 pupils, 150 assignments and 13,500 pages: 9 s to collect or return them all, and 3 s to list

### Bugs

Each starts from a new class with the pupils Олена and Тарас, and the lines `Дроби = дз 5` and
`Твір = дз 6`. The rules are those in NOTES.md.

**1. A sibling's ignored page goes back, marked, if the pupil's own page has a similar name.**
- Input: Олена hands in `дроби.jpg`. A second later, Тарас's `дроби.pdf` lands in her folder. Run
  `collect`, ignore `pupils/Олена/дроби.pdf`, and move it to his folder. Mark the copy
  `Олена #1 - дроби.pdf`, saving it as a new file, `Олена #1 - дроби-annotated.pdf`. Run `return`.
- Right: the file is held and reported, by rules 1 and 7. It is, if her own page is `дз 5.jpg`.
- Seen: `returned pupils/Олена/дроби (attempt 1, marked).pdf`, with his work and marks, and no warning.

**2. Work in a hand-in folder is called missing and overdue, if it has a returned file's name.**
- Input: assign Дроби, and Твір with `--due 2027-01-07`. Олена puts her essay in `Дроби/IMG_1.jpg` by
  mistake. Run `collect`. She deletes it. Write "Wrong folder" in her comments and run `return`, which
  puts back `IMG_1 (attempt 1, as handed in).jpg`. She moves that to `Твір/`. Run `collect` and `list`.
- Right: it's collected for Твір, or at least listed. See rule 6, and "A file in a hand-in folder … is
  for that assignment, even if … the file was once collected for another". It's collected once she
  renames it `IMG_1.jpg`.
- Seen: `collect` prints nothing. Her row is `missing  overdue since 2027-01-07 23:59`, and the file
  isn't mentioned. Твір stays missing too if she adds her essay to a returned
  `Дроби/зошит (attempt 1, marked).txt`, and copies that to `Твір/`.

**3. Work that was there when the homework was first set becomes late if it's copied or touched.**
- Input: Олена has `дроби.txt`, not yet collected. Assign Дроби, due this minute. A minute later, she
  copies it to `Дроби/` and deletes the first. Run `collect` and `list`.
- Right: she isn't late. See rule 11, and "their bytes keep the earliest time that any run has seen for
  them, so copying, renaming or touching a file doesn't make it late".
- Seen: `Олена  unmarked  #1 unmarked, late`. Touching the file does it too, even if `list` saw it before
  `assign`. It doesn't if `assign` was run twice.

**4. Two assignments' feedback can't be told apart, if the pupil used one file name for both.**
- Input: Олена hands in `image.jpg`, and it's placed in Дроби. She overwrites it with her essay, which is
  placed in Твір. Mark both copies, write the grade `12` in both comments files, and run `return`.
- Right: each attempt gets its own marks and comment, by rules 4 and 5. "marked 2" is for a copy that's
  marked again.
- Seen: she gets `image (attempt 1, marked).jpg` for Дроби, and `image (attempt 1, marked 2).jpg` for
  Твір. `image (attempt 1, comments).txt` is reported as returned twice, so she has one grade for the two.

### For the owner to decide

README.md or NOTES.md allows each of these, but they could hurt. I saw all but the last.

One pupil's work can reach another:
- **A folder has no protection until its first work is collected,** even after `assign`. Тарас's, dragged
  into Олена's, was collected as hers. After it was moved back and he changed his page, marks on that
  copy went to her, along with his original.
- **A sibling's page can't be ignored once the pupil overwrites it** with their own. `ignore` takes the
  pupil's own work off the list instead, and the sibling's page is put back with its marks.
- **"Save as" gets past the holds.** Олена's page, marked and saved over `Тарас #1 - a.txt`, went to him.
  An ignored page went back when saved as `Олена #1 notes.jpg`, or under a name like her other page's.
- **A pupil's file that's ignored before it's collected is accepted as a worksheet,** for everyone.

A pupil can be shown the wrong due time, while `assign` exits 0:
- **Renaming a pupil's folder or an assignment leaves the old note for good.** After a new `--due`, the
  pupil has two notes that disagree.
- **So does an empty folder that stands in for a pupil's,** as a mount that's down would, if none of their
  work has been collected. When the real one is back, it doesn't get that run's worksheet either.

The list can mislead:
- **A note that's only saved again counts as handed in,** against rule 12. Changing its line ending is
  enough, and it then stays beside the next note. An untouched note is collected too if its pupil's folder
  moves to another class, or the ledger is lost.
- **Work that `list` showed in time becomes late** if it's edited after the due time and before `collect`.
  A backdated file is never late.
- **One old file that fits nothing hides `overdue`,** until it's ignored or placed.
- **A file that's open for writing can only be noticed on a local disk, and if you own it or are root.**
  That's from the library's manual, and I didn't try it. With a sync service that has its own account, a
  stalled upload would pass for complete.

## 2027-01-08, a second review, at e2a7fa1

I looked where the first didn't: lists in names, edits to assignments.txt, changing marks, undoing a
`place` or an `ignore`, and `watch`. These went as they should, in the built program:

- 150 pairs of `collect` or `return` at once, killed at random, with new attempts handed in during
  marking. In the end, each pupil had exactly their own files, once each.
- `watch` under `nohup`, and while a file was rewritten 74,000 times. It collected just the last version.
- files dated 1902 and 2400, and assignments.txt in CP1251 or UTF-16, which is refused
- 3,000 pages in one attempt: 8 s to collect. 18,000 marked files moved into `marking/done`: 12 s to list.

### Bugs

Each starts from the same new class as above, unless it gives other lines for assignments.txt. The
numbers go on from the first review's.

**5. A file that names two assignments is guessed, and the second is called missing.**
- Input: the lines `Вправа 2.3` and `Вправа 2.4`. Олена hands in `вправа 2.3 2.4.jpg`. Run `collect`.
- Right: it's listed, by rules 3 and 6, as `дз 5 6` and `вправа 2.3, 2.4` are.
- Seen: it's collected for 2.3, and her row for 2.4 is "missing", with no warning. `вправа_2.3_2.4` and
  `вправа №2.3 №2.4` are guessed too. So, with both assignments listed, are `вправа 2.5 3.1`, `дз 5б, 6`,
  and `тест 15.01.2027, 22.01.2027` for the lines `Тест 15.01` and `Тест 22.01`.

**6. Work stays missing after assignments.txt is corrected.**
- Input: the lines `Дроби = дз 6` and `Твір = дз 5`, by mistake. Олена hands in `дз 5.jpg`. Run `collect`,
  swap the two numbers, and run `collect` and `list`.
- Right: it now fits only Дроби, so it's collected for that, or at least listed, by rule 6.
- Seen: `collect` prints nothing. Дроби is "missing", and Твір is "unmarked".

**7. A placed file is dropped without a word when its assignment gets a new title.**
- Input: Олена hands in `дз 5-6.jpg`. Place it in Дроби. Change that line to `Звичайні дроби = дз 5`, and
  run `collect` and `list`.
- Right: "placements … don't follow", so it's listed to be placed again, by rules 3 and 6.
- Seen: it's neither collected nor listed, and Звичайні дроби is "missing". It only shows under the old
  title. The same goes for `Дроби/IMG_1.jpg`, collected from the old hand-in folder.

**8. Taking one assignment off the list makes its work count for another.**
- Input: the lines `Дроби` and `Десяткові дроби`. Assign the second. Олена hands in
  `Десяткові дроби/IMG_1.jpg`. Run `collect`, delete the second line, and run `collect` and `list`.
- Right: Дроби stays "missing", since she has handed in nothing new.
- Seen: `collected marking/Дроби/Олена #1 - IMG_1.jpg`, and Дроби is "unmarked". It happens after the
  page has been marked and returned too.

**9. A page that's placed back gets no copy to mark, and the row says "returned".**
- Input: Олена hands in `дроби 1.jpg` and `дроби 2.jpg`. Run `collect`, ignore the second, and delete its
  copy. Mark the first, and run `return`. Then place `pupils/Олена/дроби 2.jpg` in Дроби.
- Right: it counts again, so it gets a copy in the marking folder, by rule 5.
- Seen: `place` prints nothing and exits 0. Neither it nor `collect` makes a copy. The row is
  `returned  #1 returned`, so the page is never marked.

**10. Adding to one pupil's grade holds back everyone else who then gets that grade.**
- Input: both hand in their own `дроби.jpg`. Run `collect`, write `12` in Олена's comments, and run
  `list`. Add "Молодець!" to hers, write `12` in Тарас's, and run `return` and `list`.
- Right: both go back, and both rows are "returned". No file was moved or copied.
- Seen: his `may be Олена's`, and `can't be released as it is`, so he can't be given just `12`. Hers goes
  back, but her row says `marks not returned yet`. While his is held, so is each new `12`, even in Твір.

**11. The latest grade can arrive under a lower number than an older one.**
- Input: Олена hands in `дроби/1.jpg`. Run `collect`. Return the comment `10`, and then `8`. She renames
  her folder `дроби здано`. Change the comment back to `10`, and run `return`.
- Right: she gets "comments 3", since "a change back to an earlier version" takes the next number.
- Seen: `returned … 1 (attempt 1, comments).txt`, which she already had. She gets no new file, and her
  highest, "comments 2", still says 8.

**12. A title that's too long makes every later `collect` and `return` fail, even once it's mended.**
- Input: a title of over 255 bytes, such as an essay's topic of 130 Ukrainian letters, with `= твір`.
  Олена hands in `твір.txt`. Run `collect`, which fails. Shorten the line to `Твір`, and run it again.
- Right: it exits 0, since nothing is wrong any more.
- Seen: it collects the file, but says `failed: marking/` and the old title, and exits 1. So does each
  later run, even after the file is placed or ignored.

**13. Renaming a returned copy sends it again.**
- Input: collect, mark and return Олена's `дроби.jpg`. Rename the copy `Олена #1 done - дроби.jpg`, and
  run `return`.
- Right: nothing is sent, by rule 5 and "Moving it within its marking folder sends nothing".
- Seen: she gets the same bytes again, as `дроби (attempt 1, done - дроби).jpg`.

### For the owner to decide

README.md or NOTES.md allows each of these, but they could hurt. I saw them all.

One pupil's work can reach another:
- **Renaming and confirming a pupil's folder forgets what you ignored.** A sibling's ignored page was
  collected again, and marks on it went back. Your own returned marks and comments are collected as work too.
- **A file that's waiting to be placed has no protection.** Тарас's `IMG_1.jpg`, copied by hand under
  Олена's label, went to her.

The list can mislead:
- **Anything under a label passes for marks.** A newline in comments.txt, or a photo viewer's `.jpg.xmp`
  file, is sent, and makes an unmarked attempt "returned".
- **A row is "returned" while an older attempt's page is unmarked,** as when page 2 was photographed two
  hours after page 1. Once the assignment is taken out of assignments.txt, that row is gone.
- **A right answer is "missing" if it has the bytes of an answer key** that was given to another pupil as
  a worksheet. It isn't listed, and `place` refuses it.
- **Some names are guessed.** `дз 6 січня` and `дз 06-01` are collected as дз 6, and `5 і 6.jpg` in the
  hand-in folder `дз 5` leaves дз 6 missing and overdue.
- **A project folder becomes many attempts.** One `main.py` with its Python `venv` made 146.

Marks can wait for good:
- **`watch` never mentions a lock file that a crashed editor left,** and doesn't return that attempt.
  `return` does report it.
- **A second Олена mustn't be called `Олена #2`.** If the first already has two attempts, the second's marks
  for that assignment are held, and `release` refuses them.
