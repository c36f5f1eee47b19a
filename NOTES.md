# Notes

## Open questions
- **Should a longer name win?** With the assignments "Fractions" and "Decimal fractions", the file
  `decimal fractions.jpg` fits both. It's listed for the teacher, since the spec forbids a guess.
- **How far apart can the pages of one attempt be?** The spec doesn't say. An hour is used.
- **Which language should the program speak?** Names can be in any language, but its own words,
  such as "marked" in a returned file's name, are in English, as the spec is.

## Rules that must always hold
1. One pupil's work or feedback never reaches another's folder.
2. Nothing that I or a pupil wrote is overwritten or removed. Above all, a new attempt never
   overwrites a copy that I've started marking.
3. A file that could belong to two assignments is listed for me to place, and never guessed.
4. A marked file goes back beside the exact attempt that it answers, even if the pupil has since
   changed, moved or removed that.
5. No work and no feedback is lost or delivered twice, even if the power fails halfway.
6. The list tells the truth: it never calls work missing that was handed in under the assignment's
   name, or returned while some of my marks are still waiting.
