# Notes

## Open questions
- **Should an & or an ʻokina keep a word out even if that heading isn't on the page?** It does, as any
  other name of a group that the run draws on does. So if the list has "Hawaiʻi trip", a seed that wove
  HAWAII under "Islands" gives other puzzles than it once did, though its sheet gave nothing away.
- **What of a list whose first group's name begins with `<svg`?** Such a file is taken for a page, so
  another run's page can replace it. That's the one exception to rule 7.

## Rules that always hold
1. Every letter in a row belongs to exactly one of its words, and no word is missing a letter.
2. Each word reads left to right in its own order.
3. A row has only one answer in my whole list, however its repeated letters are shared out.
4. No row shows a longer unbroken piece of one of its words than the grade allows.
5. A row's two or three words are different, and all come from the group that it's labeled with.
6. The key answers the sheet that it was made with, and the sheet gives no answer away.
7. A page never replaces a word list, whether it's the run's own or another.
8. No row, printed or drawn, spells a word from the rude list.
9. An apostrophe or a hyphen never gets a tile, and never changes which word an entry is.
10. Every hint is true, and none gives the answer away: either at least half of each word's letters
    stay blank, or the choices include a decoy.
11. Asking for hints never changes the puzzles, the plain sheet or the key.
12. The sheet, the hint sheet, the key and the printed text of one run all have the same title.
13. A title never leaves the page, covers anything else, or stops a page from opening.
14. No title or heading shows an answer, even with each & read as AND and the ʻokina ignored. A title
    keeps its own words out of the puzzles, even if that leaves too few.
15. Words with 1,000 weaves or fewer never get a row that suits the grade less than another clean, fair
    one.

## Other rules
- A second answer is any number of listed words, from any groups, even the same word twice. So if the
  list has CAT, FISH and CATFISH, no puzzle has CATFISH.
- A grade limits only the pieces of the row's own words. Another listed word that shows in a row is a
  decoy, and is allowed even if it's another row's answer.
- A word isn't woven if its letters, with or without accents, are side by side in the name of any
  group that the run draws on. That keeps SEAL from "Sea life", and TABLE from a sheet that may have
  "Vegetables". Such a word still counts as a second answer. Wording that's on every sheet, such as
  "Two Words in One Line", tells the reader nothing, so TWO and LINE can be answers.
- My own title gives a word away just as a group's name does, so "Friday Club" rules out DAY. The
  puzzles are those that the seed gives with no title, unless the title has one of their answers.
  Only then are they made again, without any of the title's words.
- A word that's only given away by an &, or by ignoring an ʻokina, is left out just when it has to be.
  The puzzles are first made with such words allowed, title and all, and only if one is woven are they
  made again, without any. So a seed that wove none keeps its puzzles, and that comes before matching
  the puzzles that it gives with no title.
- A name's & signs are read either all as AND or all as nothing. A word that's all ʻokinas keeps them.
- A title's 60 characters are counted as a reader sees them, so a letter with its accents is one, and
  so is an emoji or a flag. But in a pile of ten or more accents on one letter, each counts. The
  key's ": Key" isn't counted.
- The invisible marks that change the direction of text count as control characters in a title. So do
  bytes that aren't UTF-8, and U+FFFE and U+FFFF, which no SVG file may have.
- A title may begin with a dash, and isn't checked for rude words.
- A title also moves up, and may shrink, to make room for piled accents, or for characters outside the
  Latin alphabet, which may hang low.
- The grades are the four in README.md.
- All that's before a line's first colon is a group's name. So "Mission: Impossible" begins a group,
  and so does "apple, bread, Animals:", with no warning.
- The search has no time limit.
- Entries with the same letters are one word, and a group keeps the first spelling. On a tile, an
  accented letter differs from the plain one, and ß becomes SS.
- Any kind of line break ends a line, even a lone CR. A tab ends an entry, as a comma does.
- Any kind of space can indent a bullet or follow it, even a no-break one. A line has at most one
  bullet, and a mark with nothing after it isn't one.
- A group that's named twice, in any mix of capitals, is one group, and its heading keeps the first
  spelling. In a name, and in `--group`, all the apostrophes count as one mark, and so do all the
  hyphens and the en dash. A mark still differs from a space, and from no mark.
- The ʻokina (U+02BB) of "Hawaiʻi" is a letter, and not an apostrophe. It gets a tile, and a blank in a
  hint.
- An entry with a digit, a symbol or fewer than two letters stops the run, with its line number. So
  does one with a long dash (—), a soft hyphen, or an accent or a vowel sign that doesn't merge with
  its letter, as in most Hindi and Thai.
- The groups take turns on a sheet, in a random order. One that runs out leaves its turns to the rest.
- No word is woven twice on a sheet, even if it's in two groups.
- If the ten clean weaves that best suit the grade all have a second answer, other words are tried.
  So they are if none of the weaves that were scored is clean. But weaves that the seed's random
  sample missed never cost a puzzle: if the sample has one, the best fair weave of all is taken.
- Of equally good weaves, one in the seed's sample wins, so a seed keeps its row unless there's a
  better one.
- Words whose sample had no puzzle get one from the weaves that it missed, which changes the rest of
  the page. But a seed keeps the page that its samples alone give, if that has as many puzzles and
  none of its rows can be improved.
- Two ways of sharing out a repeated letter count as two weaves, even if they spell the same row.
- In looking for a rude word, Ø counts as O, Ł as L and Æ as AE, as they do in a heading. A letter of
  another alphabet doesn't count as the English one that it looks like.
- Two outputs, or an output and the list, can't be the same file.
- What a page would replace is checked once the puzzles are made, so a run with too few still exits
  with 1. A file that can't be read isn't replaced. /dev/stdout and /dev/stderr count as devices, even
  if they're sent to a file.
- The sheet is saved first, then the key, and then the hint sheet, so a run that exits with 3 may have
  saved only the earlier ones. So has one that exits with 2 because a link turned out to lead from one
  of them to another.
- Choices are sorted by their plain letters, so Ø counts as O and Æ as AE there too. The ʻokina comes
  before A, and other alphabets come after Z, in Unicode's order.
- The hint sheet's instructions count "answers" and not "words", since an entry may be a phrase.
- The hint sheet's example is always SUN + HAT, even if a row has the same answer.
- A word that's in a heading or the title can be a decoy among the choices, as TEA can under
  "Afternoon tea".
