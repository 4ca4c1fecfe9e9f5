# Notes

## Rules that always hold
1. Every letter in a row belongs to exactly one of its words, and no word is missing a letter.
2. Each word reads left to right in its own order.
3. A row has only one answer in my whole list, however its repeated letters are shared out.
4. No row shows a longer unbroken piece of one of its words than the grade allows.
5. A row's two or three words are different, and all come from the group that it's labeled with.
6. The key answers the sheet that it was made with, and all that one run prints or saves has the same
   title.
7. The sheet gives no answer away. No word is woven if its letters are side by side in my title, or in
   the name of any group that the run draws on, whether or not that group is on the page. That holds
   with or without accents, with each & read as AND, and with the ʻokina ignored, even if it leaves
   too few puzzles.
8. A page never replaces the run's own list, or any other file but an empty one or a page. A file that
   begins with `<svg` counts as a page, even if it was meant as a list.
9. No row, printed or drawn, spells a word from the rude list.
10. An apostrophe or a hyphen never gets a tile, and never changes which word an entry is.
11. Every hint is true, and none is the whole answer: either at least half of each word's letters stay
    blank, or the choices include a decoy.
12. Asking for hints never changes the puzzles, the plain sheet or the key.
13. A title never leaves the page, covers anything else, or stops a page from opening.
14. Words with 1,000 weaves or fewer never get a row that suits the grade less than another clean, fair
    one.

## Other rules

### The list
- Any kind of line break ends a line, even a lone CR. A tab ends an entry, as a comma does.
- Any kind of space can indent a bullet or follow it, even a no-break one. A line has at most one
  bullet, and a mark with nothing after it isn't one.
- A group keeps the first spelling of its name, and of each word. In a name, the en dash counts as a
  hyphen, but a mark differs from a space, and from no mark.
- On a tile, ß becomes SS. The ʻokina (U+02BB) of "Hawaiʻi" is a letter, and not an apostrophe, so it
  gets a tile, and a blank in a hint.
- An entry stops the run if it has a long dash (—), a soft hyphen, or an accent or a vowel sign that
  doesn't merge with its letter, as in most Hindi and Thai.

### The puzzles
- A second answer is any number of listed words, from any groups, even the same word twice. So if the
  list has CAT, FISH and CATFISH, no puzzle has CATFISH.
- A grade limits only the pieces of the row's own words. Another listed word may show in a row, even
  if it's another row's answer.
- A name gives a word away even from inside a longer one, or across a space, as "Vegetables" does
  TABLE and "Sea life" does SEAL. Its & signs are read either all as AND or all as nothing, and a word
  that's all ʻokinas keeps them. A word that's given away still counts as a second answer, and can be
  a decoy among the choices. Wording that's on every sheet gives nothing away, so TWO and LINE can be
  answers.
- In looking for a rude word or a giveaway, and in sorting choices, Ø counts as O, Ł as L and Æ as AE.
  A letter of another alphabet doesn't count as the English one that it looks like.
- The groups take turns on a sheet, in a random order. One that runs out leaves its turns to the rest.
- Other words are tried if none of the weaves that were scored is clean, or if the ten clean ones that
  best suit the grade all have a second answer. But weaves that the seed's random sample missed never
  cost a puzzle: if the sample has one, the best fair weave of all is taken.
- Two ways of sharing out a repeated letter count as two weaves, even if they spell the same row.
- A seed keeps its puzzles unless there's a reason to change them, since keys are reprinted by their
  seeds. It starts from the rows in its samples, leaving out just the words that a group's name has as
  it's written. There are three reasons, and each applies afresh whenever a later one has the puzzles
  made again.
  1. A weave that a sample missed suits the grade better, and not just as well. If the sample had no
     puzzle at all, that changes the rest of the page. So the page that the samples alone give is
     kept if it has as many puzzles, and none of its rows can be improved.
  2. The title has one of the answers. The puzzles are made again without any of the title's words.
  3. An answer is given away by reading an & as AND, or by ignoring an ʻokina. The puzzles are made
     again without any such word. A titled seed that wove none keeps its puzzles, even if they then
     differ from those that it gives with no title.

### Titles
- A title's 60 characters are counted as a reader sees them, so a letter with its accents is one, and
  so is an emoji or a flag. But in a pile of ten or more accents on one letter, each counts. The
  key's ": Key" isn't counted.
- The invisible marks that change the direction of text count as control characters in a title. So do
  bytes that aren't UTF-8, and U+FFFE and U+FFFF, which no SVG file may have.
- A title may begin with a dash, and isn't checked for rude words.
- A title moves up, and may shrink, to make room for piled accents, or for characters outside the
  Latin alphabet, which may hang low.

### Hints
- Among the choices, the ʻokina comes before A, and other alphabets come after Z, in Unicode's order.
- The hint sheet's instructions count "answers" and not "words", since an entry may be a phrase.
- The hint sheet shrinks a long caption or hint to fit, even if it's all wide letters.
- The hint sheet's example is always SUN + HAT, even if a row has the same answer.

### Saving
- What a page would replace is checked once the puzzles are made, so a run with too few still exits
  with 1. A file that can't be read isn't replaced. Devices aren't checked, and /dev/stdout and
  /dev/stderr count as devices even if they're sent to a file.
- The sheet is saved first, then the key, and then the hint sheet, so a run that exits with 3 may have
  saved only the earlier ones. So has one that exits with 2 because a link turned out to lead from one
  of them to another.
