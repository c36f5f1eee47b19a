# Notes

## Rules that must always hold
1. One pupil's work or feedback never reaches another's folder, even as a worksheet.
2. No command overwrites or removes anything that the teacher or a pupil wrote. Above all, a new
   attempt never overwrites a copy that the teacher has started marking.
3. A file that could belong to two assignments is listed for the teacher to place, and never guessed.
4. A marked file goes back beside the exact attempt that it answers, even if the pupil has since
   changed, moved or removed that. Feedback for two assignments never shares a file, or a run of numbers.
5. No work and no feedback is lost or delivered twice, even if the power fails halfway.
6. The list tells the truth. It never calls work missing that was handed in under the assignment's
   name, or in its hand-in folder, even under a returned file's name. Placing a file with `--also` never
   makes any work missing. Work is never called returned while some of its marks are still waiting.
7. An ignored page never goes back to that pupil, marked or unmarked, unless the teacher places it
   again. Nor does any file of its attempt go back on a guess about which page it shows.
8. An untouched worksheet or note of a due time never counts as handed in.
9. Work that was in time, and still counts, is never called late or overdue, whatever is handed in
   afterwards.
10. A note that a pupil is given has their own due time, the one that the list goes by.

## Other rules

### Setting
- A hand-in folder has exactly the title, and is one only for a pupil that the assignment was set for,
  while it's in assignments.txt.
- A run gives only the worksheets that it names. A pupil never gets the same bytes twice for one
  assignment, and a file that already has the worksheet's name and bytes counts as their copy.
- If a run is cut short, the next takes a copy for given if its name is taken or the pupil has its
  bytes, and otherwise gives it.
- A worksheet is refused if it's empty, unreadable, inside pupils/, marking/ or .homework, or has the
  bytes of a note or of anyone's work or feedback, even an ignored page's. So is one with a second hard
  link, while some file in the class wasn't read. Then nothing is set.
- A pupil's uncollected file with a worksheet's bytes is taken for a copy that the teacher handed out,
  if it's ignored or its time is later than the worksheet's last change.
- An assignment isn't set for a pupil until a run has served them in full, but their due time is kept
  for then. A folder that's unreadable or unconfirmed can't be served. An unconfirmed one only makes
  the run exit 1 if `--to` names it, or its note needs changing.

### Due times
- A time is in the machine's zone, and is shown in the zone that it has now. A time that the clocks skip
  is bad, and one that they repeat means the later. One that's outside the years 0 to 9999 in UTC is bad
  too.
- Once a pupil has been set homework, their bytes keep the earliest time that any run has seen for them,
  so copying, renaming or touching a file doesn't make it late.
- A "missing" row ends with `due TIME`, and then with `overdue since TIME`. A row ends with `late` if
  it has pages that count, collected or waiting, and none was in time.

### Notes of due times
- A note is known by its bytes, in any pupil's folder and for good. A page that was collected before
  any note had its bytes still counts, and doesn't stop that note from being given.
- A pupil gets no note until the assignment is set for them. It's set even if the note then fails.
- Only a pupil's latest note is removed, and only from the path where it was given. So an older one
  that they put back stays, as does one in a pupil's folder that has been renamed. A second hard link to
  a note doesn't stop its removal, and stays as it is.
- A file that already has the note's name and bytes counts as the note. If anything else has the name,
  the note is numbered, as in `due 2027-01-15 18.00 UTC+0200 (2).txt`.
- The new note isn't given until the old one has gone. One that's open for writing can't be removed.
- A run that's cut short may leave the old note with `(being removed)` in its name, until the next.
- If the machine's zone is unknown and some note needs it, the run changes no note and exits 1.

### Matching
- A file in a hand-in folder is for that assignment at any depth, and even if the title could be another
  or the file was once collected for another.
- A file with any worksheet's bytes is never collected, listed or placed. Any other file at a path
  where a worksheet was given is work for that assignment, even if it's named like a backup.
- A file fits an assignment if its name and its folders' names have all the words of the title, or
  of one of the other names, in any order. What's in the file doesn't count.
- Case, accents and the alphabet don't matter. A word of five letters may have one slip, and one of
  ten may have two.
- A longer name doesn't win. With "Fractions" and "Decimal fractions", `decimal fractions.jpg` is
  listed.
- A number has to be exact, and next to its word. A name that's only numbers has to begin a file's
  or a folder's name.
- A list or a range could be any assignment in it, so it's listed if there's a second: `дз 5, 6`,
  `дз 5 6`, `дз_5_6`, `дз 5-7`, `дз 5 по 7`, `5-7 вправа`, `вправа 2.1-3`.
- The 6 of `дз 5 (6)` or `дз 5.6` is a page. So is a lower number after a dash or a space, as in
  `дз 6-2`, and one after a word that isn't known to join numbers, as in `дз 5 стор 6`.
- A second dotted number or date is never a page. If it's another assignment's number it makes a list,
  in either order and whatever is between them: `вправа 2.4 2.3`, `тест 15.01.2027, 22.01.2027`. But the
  date in `вправа 2.3 03.01.2027` isn't the number 3.1.
- A letter after a number doesn't end a list or a range: `дз 5б, 6`, `дз 5б 6`, `дз 5 (б), 6`.
- A date with a year of four digits isn't a range, and its day isn't an assignment's number.
- Nor is a day from 1 to 31, a dot and a month from 01 to 12, with or without a dot and a year of two
  digits, unless some assignment's name has that number. A name with 5.1 doesn't have 5.01. The day
  has to begin the number, so 2.1.10 has no date.
- Rule 3 outranks that in a range of exercises. If a name has 2.8, any 2.NN may end one, so
  `вправа 2.8-2.10` could be Вправа 2.9 too.
- A file that fits no assignment is listed too, even if it came with one that does.
- Other hidden files, backups and unfinished downloads are passed over. Empty files, links and files
  with a second hard link are reported and left alone.
- Bytes that a pupil has already handed in for an assignment aren't a new attempt, under any name.
  So going back to an earlier version isn't one.
- A file that was collected by its name is listed if an assignment in its list or range is added
  later, as with `дз 5-6` or `дз 5, дз 6`, even if it has left the folder. It still counts where it
  was collected, and stays listed until it counts for all that it could be, or gets a plain `place`
  or `ignore`. Other words in its name don't get it listed.
- A plain `place` or `ignore` also takes a file off the assignments that it was collected for before it was
  renamed. Its old copies stay.
- After `place --also`, a file that was waiting to be collected for another assignment still is. One that
  was listed stays so until it counts for all that it could be, or gets a plain `place` or `ignore`.
- For `place` and `ignore`, a path stands for the last file that had it, and a folder for the files in it
  that have to be placed.
- A placement is for that file as it is. A new version of it is matched afresh, and a second file
  with its bytes still counts where it was collected. One that's named for an assignment which those
  bytes were taken off, or for any if they've been ignored and count nowhere, is listed to be placed.
- An assignment is its title. Under a new title, the work that fits it is collected again, and
  placements and due times don't follow. One that's taken out of assignments.txt stays in the list
  while it has work to mark or return.

### Attempts
- A file joins the pupil's newest attempt if it was made within an hour of one of its pages, no page
  there has its name, and the teacher hasn't opened or marked that attempt. Otherwise it starts a
  new one, which has only the new files. Documents are grouped as photographs are.
- A file that's open for writing is left for later. `collect`, `return` and `place` wait three
  seconds for one that has only just changed. `place` does nothing until all its files are complete.
- If the copy of a pupil's newest attempt is deleted before it's marked, it's made again.
- An attempt's number is skipped if some other file in the marking folder already has that label.

### Returning
- The program's own words, such as "marked" in a returned file's name, are in English.
- Subfolders of a marking folder count as part of it.
- Nothing of an attempt goes back while one of its files is open for writing, or has the lock file
  of LibreOffice, Vim, Kate or Emacs beside it.
- A copy that's marked again goes back as "marked 2", and so on, as does a change back to an
  earlier version. Moving it within its marking folder sends nothing. Comments go beside the first
  page that still counts.
- An attempt's feedback names its assignment if another of the pupil's has had a page with the same
  folder and name as one of its own, as in `дз 5-6 (attempt 1, marked, дз 6).jpg` and then
  `marked 2, дз 6`. The extension and any `(attempt 1, …)` don't count, and a page has the name that it
  was found under and the one that it has now. An old title is another assignment.
- Two files with the same bytes are two pages while both are there.
- Numbers start again once a name has a title.
- A page that's put back names its assignment in the same way, unless the other has that very page.
- A page that's gone from the pupil's folder is put back with the feedback, unless the teacher has
  ignored it or placed it elsewhere, or another pupil has the same bytes.
  If a file or a link has taken its folder's place, the feedback waits, and that's reported.
- A returned file that the pupil changes is new work outside hand-in folders too. A page isn't work for
  the hand-in folder that it has only been put back in.
- Unchanged marks and comments are never collected unless they're placed, wherever they're moved.
- A pupil's own answer may be just `12`, as a comment may. So a file with a returned comment's very text,
  under a name of the pupil's own, is listed to be placed if it's for another assignment.

### Holds
- A file with the bytes of another attempt's page or marked copy, in any version that a run has seen,
  is held until it's moved back. So is a file that was moved here from another attempt. If two
  attempts' copies are the same, both are held, unless they answer the same page.
- Such a file stays held when it's changed or replaced, until the teacher releases it or a run finds
  it gone. It can't be released unchanged. The file that a paste came from only needs the change.
- An unsent comment hasn't moved while one of its attempt's comment files still contains its text, apart
  from line endings and spaces at its ends. If it's replaced or cleared, that text may be held under
  another label.
- Once a held comment is released, the attempt that it came from no longer waits for it.
- A file that's named more like a page of the pupil's other assignment than like any here is held
  until it's moved or renamed.
- Placing an ignored page in any assignment ends the hold on its marks, and `release` doesn't. Marks on a
  page that was only placed elsewhere go back.
- A page that an older build took off an assignment counts as ignored, unless its bytes count for
  another of that pupil's.
- A page that's gone from its pupil's folder has moved if another pupil has handed in its bytes, even if
  theirs is ignored or isn't collected yet. `place` doesn't end the hold on its marks. `release` ends it
  for good, for any file of that name, so later changes go too.
- If a file is held only since it may show an ignored or moved page, its release covers later changes too.
  But it ends if a run finds the file gone, or if a page is then ignored, or another moves.
- Every command but `init` and `confirm` records what it sees in the marking folders, even `list`.
  Apart from `release`, they report all that's held.

### The list
- Marks that are held or have lost their label count as waiting for the attempt that they came from,
  if that's known. A held file doesn't count as marks where it lies, but that row isn't "returned".
- A row says "unknown" in place of "missing" if a file in the pupil's folder can't be read or has a
  second hard link, and in place of "returned" if that's so in the marking folder.
- Once an assignment has been set for anyone, the others' rows say "not set" in place of "missing",
  unless they say "unknown".
- "Resubmitted" lasts until the teacher starts on the newer attempt. An attempt that arrives after
  the feedback went back is just "unmarked".

### Pupils
- A pupil is a folder's name. The folder can be a mount, but not a link. It gets a hidden, empty file
  with that name, and without that it's left out of everything until the teacher confirms it.
- A folder that's confirmed under a new name is a new pupil, whose work is collected afresh.
- The hidden file comes with a pupil's first collected work. Until then, what was set for a name goes
  with that name, and a renamed folder needs `assign` again.
- A name can't be confirmed while another folder has its hidden file. Nor can a name that has
  attempts, for a folder that has another name's. Removing that file says they're the same pupil.
- A subfolder that has another pupil's hidden file is reported, and its files count as unread.
