# Two Words in One Line

Makes themed word puzzles that need no clues. Two or three words from one of your groups are woven
into a row of letters, each in its own order, for the reader to separate.

Build it with `stet build`, which writes tmp/main. Then:

    $ tmp/main examples/themes.txt --count 2 --seed 7
    Two Words in One Line (medium, seed 7)

    1. Animals
       E T L E U P R K H E A N Y T
    2. Foods
       B L U E M T O T E N R

    Answers
    1. TURKEY + ELEPHANT (hiding score 87)
    2. BUTTER + LEMON (hiding score 88)

To save an A4 sheet of letter tiles, and a key that lifts each word onto its own colored track:

    tmp/main examples/themes.txt --group Animals --grade hard --sheet tmp/sheet.svg --key tmp/key.svg

Open them in a browser to print them. Each run makes new puzzles, unless you give it the `--seed`
that's at the foot of an earlier page, with the same list, options and version of the program. A page
has up to 6 puzzles, or exactly `--count` (1 to 8). `--group` can be repeated, and without it every
group is used.

A page replaces a file only if that file is empty or begins with `<svg`, as an earlier page does. If a
page would replace any other, even through a link, the run names it and exits with 2, with nothing
saved or printed.

## Your own title

    tmp/main examples/themes.txt --title "Friday Club" --sheet tmp/sheet.svg --key tmp/key.svg

Your title takes the usual one's place on both sheets, on the key ("Friday Club: Key"), in a browser's
tab and in the printed text. It's kept as you typed it, except that white space is dropped at either
end, and becomes one space inside. It then needs 1 to 60 characters, and no control character. On a
page it stays on one line, and shrinks to fit between the margins.

The sheet mustn't give an answer away, so HOLLY isn't woven under "Holly's Birthday". A seed gives the
same puzzles with a title as without, unless the title or a heading would have given an answer away.

In a title or a group's name, each & is also read as AND, so "Fish & Chips Friday" keeps out FISH AND
CHIPS. The ʻokina is ignored, there and in the word, so "Hawaiʻi trip" keeps out HAWAII. Other
spellings, and pasted "fancy" letters such as 𝐇𝐨𝐥𝐥𝐲, aren't caught.

## Hints

One run can give you the plain sheet, the same puzzles with hints, and one key for both:

    tmp/main examples/themes.txt --hint starts --sheet tmp/sheet.svg --hint-sheet tmp/hints.svg --key tmp/key.svg

| `--hint` | The hint for MINCE PIE + HOLLY |
|-|-|
| lengths | `_____ ___ + _____` |
| starts | `M____ ___ + H____` |
| choices | `CAROL, HOLLY, MINCE PIE, REINDEER` |

`--hint` prints a section of hints before the answers, for you to read aloud. `--hint-sheet` needs it,
and saves a page with a worked example at the top, and below each row a box for each letter, or the
choices to circle. The puzzles, the plain sheet and the key are the same with hints as without.

For `choices`, each word in turn gets a decoy from the row's group: the unused word that's nearest to
it in length, with ties drawn by the seed. Another row's answer may be a decoy, but an entry of over
30 letters may not. If the group runs out there are fewer decoys, and a row with none gets `starts`.
Choices are in alphabetical order, ignoring spaces, marks and accents, and then in the group's order.

## Your list

    # A name with a colon begins a group.
    Foods: apple, bread, ice cream
    Animals:
      tiger
      mouse

Save it as UTF-8. A row holds 30 tiles. Spaces, hyphens, periods and apostrophes get no tile, and
that includes a word processor's ‘, ’, ʼ, en dash (–) and hyphens (U+2010 and U+2011). An answer keeps
the marks that you typed, and entries that differ only in those are one word.

A line may begin with a bullet, which is ignored: one hyphen, en dash, `*` or `•`, and then a space or a
tab. Leave out lettering such as "a. apple", which can't be told from "T. rex" and would be woven with
its A. Leave out any "and" before a last entry too.

All that's before a line's first colon is a group's name. So begin each group on a new line, and leave
the colon out of an entry such as "Mission: Impossible". Names that differ only in capitals, or in the
kind of apostrophe or hyphen, are one group, so `--group "Children's games"` finds Children’s games.

The search has no time limit, and a list of many thousands of words can be slow. Beside such a list, a
group of long words can take a minute, or over a quarter of an hour.

A word that's in a group's name, as "tea" is in "Afternoon tea", isn't woven, since the heading would
give it away. A `#` begins a comment, unless it's straight before a digit or after a letter, as in
"Room #2" or "F#".

## Grades

| `--grade` | Words in a row | Longest unbroken piece | Hiding score aimed for |
|-|-|-|-|
| easy | 2 | 3 letters | 50 |
| medium (the default) | 2 | 2 | the highest |
| hard | 3 | 2 | 80 |
| expert | 3 | 1 | the highest |

No expert row can be made from three words with the same first letter, or the same last one, so a
group of plurals needs an easier grade.

The hiding score is the percentage of possible telltales that a row avoids. A telltale is two
successive letters of a word side by side (its first two count twice), or three on a steady beat,
such as every second tile. If the grade allows 1,000 weaves or fewer of a row's words, all of them
are scored. With more, a random sample of up to 1,000 is.

The exit code is 1 if too few puzzles were found, 2 for a mistake in the list or the options, and 3
if the output couldn't be written.

## Rude words

No row spells a word from a fixed list of rude words and slurs, which is in
[src/rude_words.stet](src/rude_words.stet). A row spells one if its letters are side by side, from
left to right, whatever their accents. Such a weave gives way to the clean one that best suits the
grade, even if that scores worse, and if there's none, other words are tried.

Your own list isn't censored. TIT, the bird, can be an answer, appears in the key and counts as a
second answer, and headings are printed as you wrote them.

The rude list is English only, and no list can be complete, so a sheet still deserves a glance before
you hand it out.

## What's proved, and what's tested

The proofs are about runs that finish. They don't rule out a crash, or a very long search.

Words are compared by their tiles, so ÉCLAIR and ECLAIR count as different words. The checks for rude
words, and for answers in a heading or your title, ignore accents. Taking the accents off, reading
& as AND, and dropping the ʻokina and a heading's or a title's other characters, are only tested.

**Proved of your list:**
- Once the text has been split into entries, none of them is lost: each one's letters are in the
  list that's searched for a second answer, whichever groups are woven.
- A word's letters are exactly those of its spelling, less spaces, hyphens, periods and apostrophes.
  An entry is accepted if what's left is two or more letters and nothing else, and refused if not.

Leaving out bullets and comments, splitting the text into names and entries, putting those in
capitals, telling a letter from a symbol, and filing each entry once under the right group are only
tested. So is that a list with no mistakes is accepted. Those tests use drawn lists and long ones, and
don't rely on the parser.

**Proved of every puzzle:**
- Every letter is used once, and each word keeps its own order.
- The row has only one answer in your whole list. Each row is searched for a second answer as it's
  made, and that search is proved to miss none.
- The row shows no longer piece of one of its words than the grade allows, and never a whole one,
  even by borrowing letters from another word.
- The row spells no word of the rude list, though it can spell a rude word that the list lacks. What's
  on the list is only tested, as is that the best clean weave is the one taken.
- Its words are all different, as many as the grade says, and from the group that it's labeled with.

The numbers in the table of grades, the scores and the options are only tested. So is that puzzles
are found at all, and that words with 1,000 weaves or fewer get the best clean, fair one. The choice
of words isn't exhaustive, so if few of a group's words go together, another seed may find more.

**Proved of every hint:**
- It's true. Blanks follow the key's words in order, with a blank or the right letter for each letter,
  and each space and mark in its place. Choices include every word of the answer.
- It doesn't give the whole answer away. At least half of each word's letters are blank, or the
  choices include at least one decoy, which isn't a word of the answer.
- Decoys come from the row's group, and have at most 30 letters.
- If you ask for choices, a row gets them unless its group has no decoy to give.

Finding the row's group, taking the nearest decoy, the number of decoys, the order of the choices, and
which kind of hint shows a first letter are only tested.

**Proved of every page:**
- No word is woven twice on it.
- Neither a heading nor your own title has the letters of any row's word side by side, even with each
  & read as AND, or the ʻokina ignored. Other spellings aren't caught, so "Fish 'n' Chips Friday" can
  head a row that hides FISH AND CHIPS.
- The sheet is drawn from just the title, the grade, the seed, the headings and the rows, so it can't
  mark which tile belongs to which word. The hint sheet is drawn from just those and the hints.
- A run makes one set of puzzles, and both sheets, the key and the printed text are all made from it.
  Hints are made once, from the finished set, and the plain sheet and the key are drawn without them.
  That `--hint` has no part in choosing the puzzles is only tested.
- The spaces that are set aside for the rows are on the paper and don't overlap, and a row's columns
  fit between the margins.

What's drawn or printed is only tested, by reading it back: that it shows the right rows, hints and
answers, that each page goes to its own file, and that a tile in the key has its track's color. For
every number of rows, words and tiles, a test checks that each shape is on the paper and clear of the
other rows. Widths of text are estimates, so on the plain sheet and the key, a very long caption
that's mostly M and W could overrun. The hint sheet allows for wide letters in Arial, and shrinks a
long hint to fit.

**Proved of the title:**
- Both sheets and the key are drawn from the same one, with ": Key" added on the key, and the printed
  text begins with it.
- Your own is never empty, and has no line break, no other control code and nothing else that an SVG
  file can't hold.
- Going by an estimate of each character's size, it fits between the margins and in its own strip at
  the top of the page, and is shrunk no more than it has to be.

Reading it from `--title`, tidying its white space, the limit of 60 and refusing direction marks are
only tested. So is that it's drawn and escaped correctly, that nothing else is in its strip, and that
it changes the puzzles only to keep an answer from being given away.

The estimate is tested against what Chromium measures in DejaVu Serif and Liberation Serif. The pages
ask for Georgia first, which hasn't been measured, so look over a long title before you print.
Characters outside the Latin alphabet get generous room, so such a title may be smaller than it had to
be, and an unusual font could still draw one larger than the estimate.

**Checked on each run:** the list, both sheets and the key are separate files, and no page would
replace a file that it mustn't. It's proved that no file is saved before it's been compared with the
list, and checked for what it would replace. Telling which files may be replaced is only tested, and
another program could still move or write a file after the checks.
