// A word with its letters blanked out, and its spaces and marks kept.
import ./word_list { Word, has_no_tile, is_mark }

// One character of a spelling, as the player sees it. A space counts as a mark.
pub type Cell = blank | given(Char) | mark(Char)
pub type Pattern = List<Cell>

spec fn stands_for(cell: Cell, character: Char) -> Bool {
  match cell {
    :blank => not is_mark(character)
    :given(letter) => letter == character and not is_mark(character)
    :mark(mark) => mark == character and is_mark(character)
  }
}

// Each letter of the spelling is blank or is given in its own place, and each mark is kept.
pub spec fn is_true_of(pattern: [Cell], word: Word) -> Bool {
  spelling = word.spelling.char_list()
  pattern.size == spelling.size and every at, cell in pattern { stands_for(cell, spelling[at]) }
}

pub spec fn is_half_blank(pattern: [Cell], word: Word) -> Bool {
  2 * pattern.count(cell => cell == :blank) >= word.letters.size
}

pub fn pattern(word: Word, gives_first: Bool) -> Pattern {
  claim is_true_of(result, word) and is_half_blank(result, word)

  spelling = word.spelling.char_list()
  var cells = Pattern(), gives_next = gives_first
  for at, character in spelling {
    // All but one of the letters so far are blank, or all of them if one is still to be given.
    invariant cells.count(cell => cell == :blank) + Int(not gives_next)
      >= spelling[..at].filter(each => not is_mark(each)).size

    if has_no_tile(character) {
      cells.push(:mark(character))
    } else {
      cells.push(if gives_next { :given(character) } else { :blank })
      gives_next = false
    }
  }

  cells
}

pub fn text(cells: [Cell]) -> Text {
  var shown = ""
  for cell in cells {
    shown.push_char(match cell {
      :blank => '_'
      :given(character) | :mark(character) => character
    })
  }

  shown
}
