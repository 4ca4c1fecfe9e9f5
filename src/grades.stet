// What makes a puzzle easy or hard.
import ./hiding { Score }

// Of the weaves that a grade allows, it takes the one whose score is nearest its aim. If they all
// took the best, an easy row would be just as hard as a medium one.
pub table Grade | word_count: Size | longest_piece: Size | aim: Score {
  easy          | 2                | 3                   | 50
  medium        | 2                | 2                   | 100
  hard          | 3                | 2                   | 80
  expert        | 3                | 1                   | 100
}

pub fn Grade.title(self) -> Text { "{@count_in_words()} Words in One Line" }

pub fn Grade.count_in_words(self) -> Text {
  if @word_count == 2 { "Two" } else { "Three" }
}

claim every grade: Grade { grade.word_count is 2 | 3 }
