# Two Words in One Line

Makes themed word puzzles that need no clues. Two or three words from one of your groups are woven
into a row of letters, each in its own order, for the reader to separate.

Build it with `stet build`, which writes tmp/main. Then:

    $ tmp/main examples/themes.txt --count 2 --seed 7
    Two Words in One Line (medium, seed 7)

    1. Animals
       E T L E U P R K H E A N Y T
    2. Foods
       B L U E M T O T E N R

    Answers
    1. TURKEY + ELEPHANT (hiding score 87)
    2. BUTTER + LEMON (hiding score 88)

To save an A4 sheet of letter tiles, and a key that lifts each word onto its own colored track:

    tmp/main examples/themes.txt --group Animals --grade hard --sheet tmp/sheet.svg --key tmp/key.svg

Open them in a browser to print them. Each run makes new puzzles, unless you give it the `--seed`
that's at the foot of an earlier page, with the same list and options. A page has up to 6 puzzles,
or exactly `--count` (1 to 8). `--group` can be repeated, and without it every group is used.

## Your list

    # A name with a colon begins a group.
    Foods: apple, bread, ice cream
    Animals:
      tiger
      mouse

Save it as UTF-8. Spaces, hyphens, periods and apostrophes get no tile, and a row holds 30 tiles.

## Grades

| `--grade` | Words in a row | Longest unbroken piece | Hiding score aimed for |
|-|-|-|-|
| easy | 2 | 3 letters | 50 |
| medium (the default) | 2 | 2 | the highest |
| hard | 3 | 2 | 80 |
| expert | 3 | 1 | the highest |

The hiding score is the percentage of possible giveaways that a row avoids. A giveaway is two
successive letters of a word side by side (its first two count twice), or three on a steady beat,
such as every second tile. Where words have very many weaves, a random 1,000 or so are scored.

The exit code is 1 if too few puzzles were found, 2 for a mistake in the list or the options, and 3
if the output couldn't be written.

## What's proved, and what's tested

Proved of every puzzle that's made, given the list as it was read:
- Every letter is used once, and each word keeps its own order.
- However the row is separated into words of the whole list, they're the answer's words, once each.
  Each row is searched for a second answer as it's made, and that search is proved to miss none.
- The row shows no longer piece of one of its words than the grade allows, and never a whole one,
  even by borrowing letters from another word.
- Its words are all different, as many as the grade says, and from the group that it's labeled with.

Only tested:
- Reading the list and the options, the numbers in the table of grades, and the scores.
- That the text, the sheet and the key show those puzzles faithfully, and the sheet has no answers.
- That no word is woven twice on a page.
- That puzzles are found. The choice of words isn't exhaustive, so with a very short list, another
  seed may find more.

Each run checks that the list, the sheet and the key are separate files. Nothing checks whether a
row happens to spell something rude, so glance over a sheet before you hand it out.
