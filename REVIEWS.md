# Reviews

## 2027-01-09, second review, at eac10b8

**One bug found.** This review looked where the first one, below, didn't.

### Bug: words with only a few weaves can get a worse row, or none
README.md says that expert aims for the highest score, and that a sample is scored only "where words
have very many weaves". These have 4 and 12. Each run has `--grade expert`.

| List | Weaves | Right answer | What the program did |
|-|-|-|-|
| `States: California, Vermont, Wisconsin` | 4 | A puzzle, such as CWAILVIEFROSRCNOIMNOSNAITN, which `--seed 2` prints | `--seed 1` exits 1 with "found no puzzles", as do 20 of the seeds from 1 to 100 |
| `Flowers: jasmine, lavender, sweet pea` | 12 | SLWAEJEVATEPNSEDMEIANRE, which scores 90, and which `--seed 3` prints | `--seed 1` gives a row that scores 85. `--seed 9` gives 72, the worst of the 12. 52 of those 100 seeds miss the best |

README.md warns that the choice of words isn't exhaustive, but these lists leave no choice. Nor is a
rude word or a second answer the reason, since another seed prints the row from the same list.

It's uncommon, and no row that it gave broke a rule. Of 3,939 sets of three words on a theme, each with
at most 300 expert weaves, `--seed 1` gave 187 a worse row than their best, and 3 no row.
examples/themes.txt shows it too: with `--seed 481`, MARIGOLD + TULIP + DAFFODIL scores 83, though one
of its 51 weaves is clean and fair, and scores 86. It's rarer at medium, where GOOSEBERRY + LINGONBERRY,
with 448 weaves, got 76 and not 78.

### What was tried
- Scores, the choice of weave and "found no puzzles", against a separate program that lists the
  weaves, on over 10,000 sets of words, at every grade.
- 300 runs with no title, against the program as it was before titles (ebd315a). The text and all
  three pages were the same, byte for byte.
- Twelve ordinary groups, many with alike endings, alone and beside short words. The slowest took
  34 s, which is the first review's gap 5.
- Lists with bullets, letters or columns, joined files, and eight scripts. Four full pages in several
  scripts were looked at in Chromium, and each kind of page prints on one A4 sheet. No caption
  overran. Japanese and Georgian couldn't be seen, for lack of fonts.
- `-`, pipes and closed streams in place of files, options that lack a value or come twice, and two
  runs saving at once.

### For the owner to decide, worst first
Each run has `--seed 1`, unless it gives another.

1. **A page can replace another word list.** `--sheet autumn.txt winter.txt`, as a forgotten name after
   `--sheet` would give, turns the list autumn.txt into an SVG file and exits 0. Only the run's own
   list is protected, as NOTES.md says. Should a file that isn't SVG be refused?
2. **A new sheet can be left beside an old key.** After one good run, `--seed 2 --sheet s.svg --key
   nodir/k.svg` exits 3, but has replaced the sheet, and the message doesn't say so. Two runs at once
   to the same names left a sheet and a key of different seeds in 104 of 200 tries, with no warning.
   The seed at the foot shows the mismatch.
3. **Some ordinary ways of typing a list put wrong letters on the tiles, with no warning.**
   - The lines `a. apple` and `b. bread` are woven as AAPPLE and BBREAD.
   - `Foods: apple, bread, and toast.` weaves ANDTOAST, at `--grade hard`.
   - A `#` doesn't switch off `1950s music: swing, skiffle`, since a digit follows it. The group is
     woven, under the heading "#1950s music".
4. **Capitals are wrong for Turkish.** `Hayvanlar: kedi, inek` gives INEK + KEDI, where Turkish has
   İNEK + KEDİ, and "kır" and "kir" become one word.
5. **An invisible character stops a run, with a message that doesn't help.** The heading `👩‍🍳 Baking:`
   exits 2 with "a group needs a printable name", though `--title` takes it. So does the first heading
   of a second file that has a byte-order mark, once two lists are joined.
6. **`--sheet /dev/stdout > sheet.svg` exits 0, but the file isn't valid SVG.** The printed text, with
   the answers, follows the picture.

## 2027-01-09, at bc3094c

**No bug found.** The gaps below are within the written rules, but could hurt a leader.

### What was tried
- 1,500 drawn lists, over every grade and hint, with and without a title. The 1,430 that made puzzles
  were checked by a separate program: one answer, pieces, rude words, giveaways, hints, and that the
  text and the three pages agree. The other 70 exited 1.
- About 70 odd titles (60 wide letters, emoji, piled accents, Hebrew, Arabic), measured in Chromium.
  Each one that was accepted opened and stayed between the margins. Five full pages were looked at.
  Georgia wasn't available.
- Saving over the list by a link, a hard link or /dev/stdin, saves that fail, other encodings, an empty
  list, a group given twice, the program's own sheet as a list, and each option's limits.
- Lists of up to 10,000 words, for speed.

### For the owner to decide, worst first
Each run has `--seed 1`, unless it gives another.

1. **The rude list lacks some plain sexual words, and an innocent list spells one.**
   `Pets: puppies, kittens` gives P K U I T P T **P E N I S E S**, and so did every seed from 1 to 100.
   In 2,000 sheets from examples/themes.txt, 12 rows had ANUS, ANAL, PORN, RAPE or SEX. For example,
   `--grade expert --seed 91` has S L C E H O M E U R **P O R N** Y. README.md says that no list is
   complete. Should these be added? Some old seeds would then give other rows.
2. **A title or a heading can show an answer that's written a little differently.** Only the same
   letters side by side are caught. These are all woven, with no warning:
   - FISH AND CHIPS, from `Food: fish and chips, pie and mash`, under `--title "Fish & Chips Friday"`
   - HAWAII, from `Islands: Hawaii, Samoa`, under `--title "Hawaiʻi Night"`
   - HOLLY, from `Christmas: mince pie, holly`, under `--title 𝐇𝐨𝐥𝐥𝐲`, in pasted "fancy" letters
3. **A slip in a heading files words under the wrong group, with no warning.** With the lines
   `Foods: apple`, `Room # 2: chair` and `table`, a Foods row hides TABLE + APPLE, since `# 2: chair`
   is a comment. A heading that lacks its colon is woven as a word, as in ANIMALS + APPLE.
4. **A decoy can be the answer without its accent.** `Cakes: éclair, eclair, scone` with
   `--hint choices` offers ÉCLAIR, ECLAIR, SCONE, which hides nothing. The two spellings can also be
   woven together, or be answers in two rows of one page.
5. **A long search says nothing while it runs.** Twelve fruits of 9 or 10 letters at `--grade hard`,
   beside 10,000 other words, were stopped after 150 s. The list needn't be long: beside just 89
   two-letter chemical symbols, they took 19 s. Having no time limit is already settled.
6. **A title can be invisible.** One that's only a zero-width space (U+200B) isn't refused as empty,
   and the pages get a blank heading.
