test "the grades are as README.md gives them" {
  expect Grade.all.map(grade => (grade.name, grade.word_count, grade.longest_piece, grade.aim))
    == [("easy", 2, 3, 50), ("medium", 2, 2, 100), ("hard", 3, 2, 80), ("expert", 3, 1, 100)]
}
