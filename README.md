# Two Words in One Line

This program makes themed word puzzles that need no clues, for an activities leader to print and hand
out. You give it groups of words, such as foods or animals. It weaves two or three words from a group
into one row of letters, each in its own order, for the reader to separate.

## From a list to a printed sheet

First, build the program from this folder. That writes tmp/main.

    stet build

Next, write your list in a text editor. Save these two lines as tmp/list.txt.

    Animals: tiger, mouse
    Foods: ice cream, custard

Then make the puzzles. This saves a sheet and its key, and prints the puzzles for you to look over.

    $ tmp/main tmp/list.txt --seed 1 --sheet tmp/sheet.svg --key tmp/key.svg
    Two Words in One Line (medium, seed 1)

    1. Animals
       T M I O U G E S R E
    2. Foods
       C I U C E S C R T E A R A D M

    Answers
    1. MOUSE + TIGER (hiding score 87)
    2. CUSTARD + ICE CREAM (hiding score 80)

Last, open both pages in a browser, and print them on A4. The sheet has the rows as letter tiles, and
the key lifts each word onto its own colored track.

Without `--seed`, each run makes new puzzles. To make a page again, give the seed that's at its foot,
with the same list, options and version of the program. There's a longer list to try in
[examples/themes.txt](examples/themes.txt).

## Writing your list

Save the list as UTF-8. A name with a colon begins a group, and its entries follow, between commas or
on lines of their own.

    # This line is a comment.
    Foods: apple, bread, ice cream
    Animals:
      - tiger
      - mouse

- **Names.** All that's before a line's first colon is a group's name. So begin each group on a new
  line, and leave the colon out of an entry such as "Mission: Impossible". Names that differ only in
  capitals, or in the kind of apostrophe or hyphen, are one group, in `--group` too.
- **Entries.** An entry with a digit, a symbol or fewer than two letters stops the run, which gives its
  line number. A row holds 30 tiles.
- **Marks.** Spaces, hyphens, periods and apostrophes get no tile, and that includes a word processor's
  ‘, ’, ʼ, en dash (–) and hyphens (U+2010 and U+2011). An answer keeps the marks that you typed, and
  entries that differ only in those are one word. Accents do count, so ÉCLAIR and ECLAIR are two.
- **Bullets.** A line may begin with one hyphen, en dash, `*` or `•`, and then a space or a tab. Leave
  out lettering such as "a. apple", which would be woven with its A, and any "and" before a last entry.
- **Comments.** A `#` begins a comment, unless it's straight before a digit or after a letter, as in
  "Room #2" or "F#".

The sheet mustn't give an answer away, so a word that's in a group's name isn't woven, as TEA isn't
beside "Afternoon tea". Each & is also read as AND, so "Fish & Chips" keeps out FISH AND CHIPS. The
ʻokina is ignored, so "Hawaiʻi trip" keeps out HAWAII. Other spellings, such as "Fish 'n' Chips", and
pasted "fancy" letters such as 𝐇𝐨𝐥𝐥𝐲, aren't caught.

## Choosing the puzzles

A page has up to 6 puzzles, or exactly as many as `--count` says, from 1 to 8. Every group is used,
unless you name some, as in `--group Animals --group Foods`. `--grade` says how hard the rows are.

| `--grade` | Words in a row | Longest unbroken piece | Hiding score aimed for |
|-|-|-|-|
| easy | 2 | 3 letters | 50 |
| medium (the default) | 2 | 2 | the highest |
| hard | 3 | 2 | 80 |
| expert | 3 | 1 | the highest |

No expert row can be made from three words with the same first letter, or the same last one, so a
group of plurals needs an easier grade. The choice of words isn't exhaustive, so if few of a group's
words go together, another seed may find more puzzles.

The hiding score is the percentage of possible telltales that a row avoids. A telltale is two
successive letters of a word side by side (its first two count twice), or three on a steady beat,
such as every second tile. If the grade allows 1,000 weaves or fewer of a row's words, all of them
are scored. With more, a random sample of up to 1,000 is.

No row spells a word from the [list of rude words and slurs](src/rude_words.stet), with its letters
side by side from left to right, whatever their accents. Such a weave gives way to the best clean one,
even if that scores worse. That list is English only, and can't be complete, so glance at a sheet before
you hand it out. Your own entries and headings aren't censored, so TIT, the bird, can be an answer.

## Adding your own title

    tmp/main examples/themes.txt --title "Friday Club" --sheet tmp/sheet.svg --key tmp/key.svg

Your title takes the usual one's place on both sheets, on the key ("Friday Club: Key"), in a browser's
tab and in the printed text. White space is dropped at either end, and becomes one space inside. The
title then needs 1 to 60 characters, and no control character. On a page it shrinks to fit on one line.

A title keeps words out just as a group's name does, so HOLLY isn't woven under "Holly's Birthday". A
seed gives the same puzzles with a title as without, unless an answer would have been given away.

## Adding hints

One run can give you the plain sheet, the same puzzles with hints, and one key for both.

    tmp/main examples/themes.txt --hint starts --sheet tmp/sheet.svg --hint-sheet tmp/hints.svg --key tmp/key.svg

| `--hint` | The hint for MINCE PIE + HOLLY |
|-|-|
| lengths | `_____ ___ + _____` |
| starts | `M____ ___ + H____` |
| choices | `CAROL, HOLLY, MINCE PIE, REINDEER` |

`--hint` prints the hints before the answers, for you to read aloud. `--hint-sheet` needs it, and saves
a page with a worked example at the top, and below each row a box for each letter, or the choices to
circle. The puzzles, the plain sheet and the key are the same with hints as without.

For `choices`, each word in turn gets a decoy from the row's group. That's the unused word that's
nearest to it in length, with ties drawn by the seed. Another row's answer may be a decoy, but an entry
of over 30 letters may not. If the group runs out there are fewer decoys, and a row with none gets
`starts`. Choices are in alphabetical order, ignoring spaces, marks and accents, and then in the
group's order.

## When a run fails

| Exit code | What happened |
|-|-|
| 1 | Too few puzzles were found. |
| 2 | There's a mistake in the list or the options. |
| 3 | The output couldn't be written. |

The list and each page have to be separate files. A page replaces a file only if that file is empty or
begins with `<svg`, as an earlier page does. If a page would replace any other, even through a link,
the run names it and exits with 2, with nothing saved or printed.

## Known limits

- A failed save can leave a new sheet beside an old key. The seeds at their feet show it.
- A heading that lacks its colon is woven as a word. "Room # 2:" loses its colon to a comment, and
  "#1950s:" isn't a comment.
- A joined emoji such as 👩‍🍳, or a byte-order mark from joining files, stops the run if it's in a heading.
- Capitals are wrong for Turkish, so "inek" becomes INEK and not İNEK.
- A slow search is silent, and has no time limit. Many two-letter entries can cause one. So can a list
  of many thousands of words, beside which a group of long words can take over a quarter of an hour.
- With `--sheet /dev/stdout`, the picture is followed by the printed text, answers and all.
- Widths of text are estimates. On the plain sheet and the key, a very long caption that's mostly M and
  W could overrun. A title's estimate is tested against DejaVu Serif and Liberation Serif, but the pages
  ask for Georgia first, so look over a long one. A title in another alphabet may be smaller than it had
  to be, or too large in an unusual font.

## What's proved, and what's only tested

A proof covers every input, and a test only those that it tries. The proofs are about runs that finish,
so they don't rule out a crash or a very long search. To run them all, use `stet prove --thorough` and
`stet test --thorough --scripts`.

### The list
- **Proved:** Once the text is split into entries, none is lost from the search for a second answer.
- **Proved:** An entry is accepted just if what's left without its marks is two or more letters, and
  those letters are its tiles.
- **Only tested:** The text is split into the right names and entries, which are put in capitals and
  filed under the right groups. Letters are told from symbols, and a correct list is accepted.

### Each row
- **Proved:** Every letter is used once, and each word keeps its own order.
- **Proved:** The row has only one answer in your whole list. It's searched for a second answer as it's
  made, and that search misses none.
- **Proved:** It shows no longer piece of its words than the grade allows, and never a whole one.
- **Proved:** It spells no word of the rude list.
- **Proved:** Its words are as many as the grade says, and come from the group that it's labeled with.
  No word is woven twice on a page, even if it's in two groups.
- **Only tested:** Puzzles are found at all, and get the best clean, fair weave of those that are scored.
  The options, the grades' numbers, the scores and the rude list are right, and accents hide no rude word.

### Each page
- **Proved:** Neither a heading nor your title has the letters of any row's word side by side.
- **Proved:** The plain sheet is drawn from just the title, the grade, the seed, the headings and the
  rows. The hint sheet is drawn from just those and the hints.
- **Proved:** A run's pages and its printed text are all made from one set of puzzles.
- **Proved:** The spaces for the rows are on the paper and apart, and a row's columns fit between the
  margins.
- **Only tested:** Accents, marks, & and the ʻokina are read rightly in looking for a giveaway. The right
  rows, hints, answers and colors are shown, and each shape is on the paper and clear of the other rows.

### Each hint
- **Proved:** Its blanks match the key's words, or its choices include them all.
- **Proved:** At least half of each word's letters are blank, or the choices include a decoy.
- **Proved:** Decoys come from the row's group, and have at most 30 letters. If you ask for choices, a
  row gets them unless its group has no decoy to give.
- **Only tested:** The row's group is found, and the decoys' lengths, number and order are right. The
  right kind of hint shows first letters, and hints have no part in choosing the puzzles.

### The title
- **Proved:** Every page and the printed text are given the same one, with ": Key" added on the key.
- **Proved:** Your own isn't empty, and has no control code, or anything else that SVG can't hold.
- **Proved:** Going by its estimated size, it fits its strip of the page, and shrinks only as it must.
- **Only tested:** It's tidied, limited to 60 characters, and refused if it has a direction mark. It's
  drawn correctly, has its strip to itself, and changes the puzzles only to prevent a giveaway.

### Saving
- **Proved:** No file is saved until it's been compared with the list, and checked for what it would
  replace. Another program could still move or write a file after those checks.
- **Only tested:** Those checks judge files rightly, and each page goes to its own file.
