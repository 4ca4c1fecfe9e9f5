# Reviews

## 2027-01-09, at bc3094c

**No bug found.** The gaps below are within the written rules, but could hurt a leader.

### What was tried
- 1,500 drawn lists, over every grade and hint, with and without a title. The 1,430 that made puzzles
  were checked by a separate program: one answer, pieces, rude words, giveaways, hints, and that the
  text and the three pages agree. The other 70 exited 1.
- About 70 odd titles (60 wide letters, emoji, piled accents, Hebrew, Arabic), measured in Chromium.
  Each one that was accepted opened and stayed between the margins. Five full pages were looked at.
  Georgia wasn't available.
- Saving over the list by a link, a hard link or /dev/stdin, saves that fail, other encodings, an empty
  list, a group given twice, the program's own sheet as a list, and each option's limits.
- Lists of up to 10,000 words, for speed.

### For the owner to decide, worst first
Each run has `--seed 1`, unless it gives another.

1. **The rude list lacks some plain sexual words, and an innocent list spells one.**
   `Pets: puppies, kittens` gives P K U I T P T **P E N I S E S**, and so did every seed from 1 to 100.
   In 2,000 sheets from examples/themes.txt, 12 rows had ANUS, ANAL, PORN, RAPE or SEX. For example,
   `--grade expert --seed 91` has S L C E H O M E U R **P O R N** Y. README.md says that no list is
   complete. Should these be added? Some old seeds would then give other rows.
2. **A title or a heading can show an answer that's written a little differently.** Only the same
   letters side by side are caught. These are all woven, with no warning:
   - FISH AND CHIPS, from `Food: fish and chips, pie and mash`, under `--title "Fish & Chips Friday"`
   - HAWAII, from `Islands: Hawaii, Samoa`, under `--title "Hawaiʻi Night"`
   - HOLLY, from `Christmas: mince pie, holly`, under `--title 𝐇𝐨𝐥𝐥𝐲`, in pasted "fancy" letters
3. **A slip in a heading files words under the wrong group, with no warning.** With the lines
   `Foods: apple`, `Room # 2: chair` and `table`, a Foods row hides TABLE + APPLE, since `# 2: chair`
   is a comment. A heading that lacks its colon is woven as a word, as in ANIMALS + APPLE.
4. **A decoy can be the answer without its accent.** `Cakes: éclair, eclair, scone` with
   `--hint choices` offers ÉCLAIR, ECLAIR, SCONE, which hides nothing. The two spellings can also be
   woven together, or be answers in two rows of one page.
5. **A long search says nothing while it runs.** Twelve fruits of 9 or 10 letters at `--grade hard`,
   beside 10,000 other words, were stopped after 150 s. The list needn't be long: beside just 89
   two-letter chemical symbols, they took 19 s. Having no time limit is already settled.
6. **A title can be invisible.** One that's only a zero-width space (U+200B) isn't refused as empty,
   and the pages get a blank heading.
