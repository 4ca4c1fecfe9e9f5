// What the tests share: short ways to write words and rows, and slow, obvious models of the rules.
import unicode
import ./drawings { read_drawing }
import ./grades { Grade }
import ./puzzle_sets { PuzzleSet, Request }
import ./tiles { Tile }
import ./word_list { Letters }

pub const themes: Str = embed "../examples/themes.txt"

// With only three letters, generated words often repeat and share them.
pub table FewLetters | letter: Char {
  a                  | 'A'
  b                  | 'B'
  c                  | 'C'
}

pub type SmallWord = List<FewLetters> where 2 <= it.size <= 4

pub fn spelled(word: [FewLetters]) -> Letters { word.map(each => each.letter) }

pub fn words_in(text: Str) -> List<Letters> { text.words().map(word => word.char_list()) }

pub fn text_of(letters: [Char]) -> Text { letters.map(letter => "{letter}").join("") }

// Every way to merge the words, whatever it shows.
pub fn every_weave(words: [Letters]) -> List<List<Tile>> {
  if words.all(word => word.is_empty()) { return [[]] }
  var found = List<List<Tile>>()
  for track in 0..words.size {
    var shorter = copy words
    letter = shorter[track].pop() else continue
    for start in every_weave(shorter) { found.push(start + [Tile { letter, track }]) }
  }

  found
}

pub fn longest_shared_piece(row: [Char], word: [Char]) -> Int {
  var longest = 0
  for start in 0..word.size {
    for end in start..=word.size {
      if text_of(row).contains(text_of(word[start..end])) { longest = max(longest, end - start) }
    }
  }

  longest
}

// The words that the owner named, written out so that a slip in the program's own list is noticed.
pub const named_rude_words = """
  ARSE ASS BUM COCK CRAP CUNT DICK FART FUCK PISS SHAG SHIT SLAG SLUT TIT TURD TWAT WANK
  ANAL ANUS BASTARD BOLLOCK BOOB BUGGER CLIT DILDO INCEST ORGASM PENIS PORN PRICK PUSSY RAPE RAPIST
  SEMEN SEX SPERM VAGINA VULVA
  """

pub fn spells_named_rude_word(row: [Char]) -> Bool {
  unaccented = text_of(unicode.nfd(text_of(row)).char_list().filter(unicode.is_letter))
  named_rude_words.words().any(word => unaccented.contains(word))
}

// Deals each letter in turn to every word that's been begun, and to a new one.
fn deal(row: [Char], begun: [Text], listed: [Text], edit found: Set<List<Text>>) {
  if not begun.all(start => listed.any(word => word.starts_with(start))) { return }
  letter = row.first() else {
    if begun.all(word => listed.has(word)) { found.add(begun.sorted()) }
    return
  }

  deal(row[1..], begun + ["{letter}"], listed, edit found)
  for track in 0..begun.size {
    var longer = copy begun
    longer[track].push_char(letter)
    deal(row[1..], longer, listed, edit found)
  }
}

// Every collection of listed words that the row separates into, each in alphabetical order.
pub fn every_answer(row: [Char], listed: [Letters]) -> List<List<Text>> {
  var found = Set<List<Text>>()
  deal(row, [], listed.map(word => text_of(word)), edit found)
  found.keys()
}

pub fn set_of(text: Str, grade: Grade, count: Size = 8, seed: u32 = 1) -> PuzzleSet {
  list = word_list.parse(text)
  puzzle_sets.make(list, Request { groups: list.groups, grade, count, seed })
}

const different_letters = "ABCDEFGHIJKLMNOPQRSTUVWXYZÄÖÜÉ"

// A set whose rows all have this many tiles.
pub fn set_with(
  grade: Grade,
  puzzle_count: Size,
  tile_count: Size,
  theme: Str = "1920",
) -> PuzzleSet {
  var words: List<Text> = List.filled(grade.word_count, "")
  for at, letter in different_letters.char_list()[..tile_count] {
    words[at % words.size].push_char(letter)
  }

  set = set_of("{theme}: {words.join(",")}", grade)
  PuzzleSet { ..set, puzzles: List.filled(puzzle_count, set.puzzles[0]) }
}

pub data DrawnLetter { letter: Char, x: Int, y: Int, color: Text }

// The single letters in each slot of a page, from left to right.
pub fn drawn_letters(svg: Str) -> List<List<DrawnLetter>> {
  read_drawing(svg).slots.map(shapes => {
    var found = List<DrawnLetter>()
    for shape in shapes {
      [letter] = shape.text.char_list() else continue
      (x, y) = (shape.area.center_x(), shape.area.bottom)
      found.push(DrawnLetter { letter, x, y, color: shape.fill })
    }

    found.sorted_by(drawn => drawn.x)
  })
}
