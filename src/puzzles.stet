// Makes one puzzle from given words, by choosing the weave that best suits the grade.
import random
import ./grades { Grade }
import ./hiding { Score }
import ./rude_words { is_clean, is_rude }
import ./separation { all_differ, is_only_answer }
import ./tiles { Tile, hides, is_weave, row_of }
import ./weaving { Loom }
import ./word_list { Letters, Word }

// Any more, and the tiles on one line of a page would be too small to read.
pub const max_tiles = 30

// If this many of the best clean weaves all have a second answer, other words are a better bet.
const weaves_to_check = 10

pub spec fn letters_of(words: [Word]) -> [Letters] { words.map(word => word.letters) }

// A word's position in `words` is its track.
pub type Puzzle {
  pub readonly theme: Text,
  pub readonly grade: Grade,
  pub readonly words: List<Word>,
  pub readonly tiles: List<Tile>,
}
  // Every letter is used once, and each word keeps its own order.
  claim is_weave(@tiles, letters_of(@words))
  // The row shows no longer piece of a word than its grade allows, and never a whole word.
  claim every word in letters_of(@words) { hides(row_of(@tiles), word, @grade.longest_piece) }
  // The row spells nothing rude, whatever its accents.
  claim is_clean(row_of(@tiles))
  claim all_differ(letters_of(@words)) and @words.size == @grade.word_count
  claim @tiles.size <= max_tiles

pub fn Puzzle.row(self) -> Letters {
  claim result == row_of(@tiles)

  tiles.row(@tiles)
}

pub fn Puzzle.answer(self) -> Text { @words.map(word => word.spelling).join(" + ") }

pub fn Puzzle.score(self) -> Score { hiding.score(@row(), @words.map(word => word.letters)) }

fn has_repeat(words: [Letters]) -> Bool {
  claim result == not all_differ(words)

  for at, word in words {
    if words[..at].has(word) { return true }
  }

  false
}

// A word such as CATFISH, in a list with CAT and FISH, gives any row that it's in a second answer.
fn is_compound(word: Letters, listed: [Letters]) -> Bool {
  not separation.has_one_answer(word, [word], listed)
}

fn distance_from_aim(weave: [Tile], answer: [Letters], aim: Score) -> Int {
  (hiding.score(tiles.row(weave), answer) - aim).abs()
}

// The positions of the weaves, from the one whose score is nearest the aim to the furthest.
fn ranking(weaves: [List<Tile>], answer: [Letters], aim: Score) -> List<Int> {
  distances = weaves.map(weave => distance_from_aim(weave, answer, aim))
  List.filled_by(weaves.size, at => at).sorted_by(at => distances[at])
}

// The clean weave with one answer that's nearest the aim, or the first of them in a tie. Returns
// none once `max_checks` clean weaves have had a second answer.
fn best_weave(
  weaves: [List<Tile>],
  answer: [Letters],
  aim: Score,
  listed: [Letters],
  max_checks: Size,
) -> List<Tile>? {
  proved require all_differ(answer)
  proved require every weave in weaves { weave.size == answer.sum(word => word.size) }
  claim if result is some(best) {
    weaves.has(best) and is_clean(row_of(best)) and is_only_answer(row_of(best), answer, listed)
  }

  var checked = 0
  for at in ranking(weaves, answer, aim) {
    row = tiles.row(weaves[at])
    if is_rude(row) { continue }
    if separation.has_one_answer(row, answer, listed) { return weaves[at] }

    checked += 1
    if checked == max_checks { break }
  }

  none
}

// How a row compares with what the seed's random sample of weaves had to give.
pub type Source =
  | sampled   // It's the sample's best.
  | improved  // The sample missed it, and it beats the sample's best.
  | rescued   // The sample missed it, and had no row of its own.

fn choose_weave(
  loom: Loom,
  aim: Score,
  listed: [Letters],
  edit rng: random.Rng,
) -> (List<Tile>, Source)? {
  proved require all_differ(loom.words)

  answer = loom.words
  sample = loom.sample(edit rng)
  missed = loom.missed_by(sample)
  sampled = best_weave(sample, answer, aim, listed, weaves_to_check) else {
    if missed.is_empty() { return none }
    return (try best_weave(sample + missed, answer, aim, listed, weaves_to_check), :rescued)
  }

  // The sample's row wins a tie. Every weave that beats it is checked, however many there are.
  to_beat = distance_from_aim(sampled, answer, aim)
  better = missed.filter(weave => distance_from_aim(weave, answer, aim) < to_beat)
  improved = best_weave(better, answer, aim, listed, better.size) else return (sampled, :sampled)
  (improved, :improved)
}

pub data Found { puzzle: Puzzle, source: Source }

// Returns none if no weave was found that fits on a line, suits the grade, spells nothing rude and
// has one answer.
pub fn make(
  theme: Str,
  words: [Word],
  grade: Grade,
  listed: [Letters],
  edit rng: random.Rng,
) -> Found? {
  proved require words.size == grade.word_count
  claim if result?.puzzle is some(puzzle) {
    puzzle.theme == theme and puzzle.words == words and puzzle.grade == grade
  }

  claim if result?.puzzle is some(puzzle) {
    is_only_answer(row_of(puzzle.tiles), letters_of(words), listed)
  }

  answer = words.map(word => word.letters)
  if answer.sum(word => word.size) > max_tiles or has_repeat(answer) { return none }
  loom = Loom { words: answer, longest_piece: grade.longest_piece }
  if not loom.can_weave() { return none }
  if answer.any(word => is_compound(word, listed)) { return none }

  (weave, source) = try choose_weave(loom, grade.aim, listed, edit rng)
  Found { puzzle: Puzzle { theme, grade, words, tiles: weave }, source }
}
