import ./grades { Grade }
import ./helpers { every_answer, set_of, text_of }
import ./typed_lists { Entry }

type Entries = List<Entry> where 3 <= it.size <= 8

test "each printed answer is spelled as it was listed, and uses up its printed row" (
  entries: Entries,
  grade: Grade,
) {
  set = set_of("Things: {entries.map(entry => entry.typed()).join(", ")}", grade)
  (questions, some(answers)) = text(set).cut_text("\nAnswers\n") else panic("there are no answers")
  rows = questions.lines().filter(line => line.starts_with(" "))
  expect rows.size == set.puzzles.size and answers.lines().size == rows.size

  for index, line in answers.lines() {
    spellings = line.trim_prefix("{index + 1}. ").cut_text(" (hiding score ").0.split_text(" + ")
    words = spellings.map(spelling => {
      entry = entries.first_where(each => each.spelling() == spelling) else panic("it's not listed")
      text_of(entry.letters())
    })

    row = rows[index].replace(" ", "").char_list()
    expect every_answer(row, entries.map(entry => entry.letters())) == [words.sorted()]
  }
}
