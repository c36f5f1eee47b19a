# Reviews

## 2027-01-08, at d63da88

I read the code, and ran the built program on a real disk. These went as they should:

- the ticket's seven cases, clock changes, odd and unknown zones, and the years 0 and 9999
- links and pipes in place of notes, folders and worksheets, and a ledger that's cut short
- names that are very long or aren't UTF-8, and assignments.txt with a BOM and CR LF
- `assign` during `watch`, and 150 pairs of `assign` at once, killed at random. The next run always
  left one worksheet and one note. A kill can leave a hidden `.saving~` file, which isn't collected.
- 30 pupils, 150 assignments and 13,500 pages: 9 s to collect or return them all, and 3 s to list

### Bugs

Each starts from a new class with the pupils Олена and Тарас, and the lines `Дроби = дз 5` and
`Твір = дз 6`. The rules are those in NOTES.md.

**1. A sibling's ignored page goes back, marked, if the pupil's own page has a similar name.**
- Input: Олена hands in `дроби.jpg`. A second later, Тарас's `дроби.pdf` lands in her folder. Run
  `collect`, ignore `pupils/Олена/дроби.pdf`, and move it to his folder. Mark the copy
  `Олена #1 - дроби.pdf`, saving it as a new file, `Олена #1 - дроби-annotated.pdf`. Run `return`.
- Right: the file is held and reported, by rules 1 and 7. It is, if her own page is `дз 5.jpg`.
- Seen: `returned pupils/Олена/дроби (attempt 1, marked).pdf`, with his work and marks, and no warning.

**2. Work in a hand-in folder is called missing and overdue, if it has a returned file's name.**
- Input: assign Дроби, and Твір with `--due 2027-01-07`. Олена puts her essay in `Дроби/IMG_1.jpg` by
  mistake. Run `collect`. She deletes it. Write "Wrong folder" in her comments and run `return`, which
  puts back `IMG_1 (attempt 1, as handed in).jpg`. She moves that to `Твір/`. Run `collect` and `list`.
- Right: it's collected for Твір, or at least listed. See rule 6, and "A file in a hand-in folder … is
  for that assignment, even if … the file was once collected for another". It's collected once she
  renames it `IMG_1.jpg`.
- Seen: `collect` prints nothing. Her row is `missing  overdue since 2027-01-07 23:59`, and the file
  isn't mentioned. Твір stays missing too if she adds her essay to a returned
  `Дроби/зошит (attempt 1, marked).txt`, and copies that to `Твір/`.

**3. Work that was there when the homework was first set becomes late if it's copied or touched.**
- Input: Олена has `дроби.txt`, not yet collected. Assign Дроби, due this minute. A minute later, she
  copies it to `Дроби/` and deletes the first. Run `collect` and `list`.
- Right: she isn't late. See rule 11, and "their bytes keep the earliest time that any run has seen for
  them, so copying, renaming or touching a file doesn't make it late".
- Seen: `Олена  unmarked  #1 unmarked, late`. Touching the file does it too, even if `list` saw it before
  `assign`. It doesn't if `assign` was run twice.

**4. Two assignments' feedback can't be told apart, if the pupil used one file name for both.**
- Input: Олена hands in `image.jpg`, and it's placed in Дроби. She overwrites it with her essay, which is
  placed in Твір. Mark both copies, write the grade `12` in both comments files, and run `return`.
- Right: each attempt gets its own marks and comment, by rules 4 and 5. "marked 2" is for a copy that's
  marked again.
- Seen: she gets `image (attempt 1, marked).jpg` for Дроби, and `image (attempt 1, marked 2).jpg` for
  Твір. `image (attempt 1, comments).txt` is reported as returned twice, so she has one grade for the two.

### For the owner to decide

README.md or NOTES.md allows each of these, but they could hurt. I saw all but the last.

One pupil's work can reach another:
- **A folder has no protection until its first work is collected,** even after `assign`. Тарас's, dragged
  into Олена's, was collected as hers. After it was moved back and he changed his page, marks on that
  copy went to her, along with his original.
- **A sibling's page can't be ignored once the pupil overwrites it** with their own. `ignore` takes the
  pupil's own work off the list instead, and the sibling's page is put back with its marks.
- **"Save as" gets past the holds.** Олена's page, marked and saved over `Тарас #1 - a.txt`, went to him.
  An ignored page went back when saved as `Олена #1 notes.jpg`, or under a name like her other page's.
- **A pupil's file that's ignored before it's collected is accepted as a worksheet,** for everyone.

A pupil can be shown the wrong due time, while `assign` exits 0:
- **Renaming a pupil's folder or an assignment leaves the old note for good.** After a new `--due`, the
  pupil has two notes that disagree.
- **So does an empty folder that stands in for a pupil's,** as a mount that's down would, if none of their
  work has been collected. When the real one is back, it doesn't get that run's worksheet either.

The list can mislead:
- **A note that's only saved again counts as handed in,** against rule 12. Changing its line ending is
  enough, and it then stays beside the next note. An untouched note is collected too if its pupil's folder
  moves to another class, or the ledger is lost.
- **Work that `list` showed in time becomes late** if it's edited after the due time and before `collect`.
  A backdated file is never late.
- **One old file that fits nothing hides `overdue`,** until it's ignored or placed.
- **A file that's open for writing can only be noticed on a local disk, and if you own it or are root.**
  That's from the library's manual, and I didn't try it. With a sync service that has its own account, a
  stalled upload would pass for complete.
