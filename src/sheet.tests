import ./drawings { read_drawing }
import ./helpers { drawn_letters, set_of, themes }

test "each puzzle gets its row of tiles, all alike, and a line for each word" {
  set = set_of("Animals: tiger, mouse, panda\nFoods: bread, honey, apple", :hard)
  picture = svg(set)
  slots = drawn_letters(picture)
  expect slots.size == 2 and picture.count("<line ") == 6
  for index, drawn in slots {
    expect drawn.map(each => each.letter) == set.puzzles[index].row()
    expect Set.of(drawn.map(each => (each.y, each.color))).size == 1
    expect picture.contains(">{index + 1}. {set.puzzles[index].theme}<")
    expect not set.puzzles[index].words.any(word => picture.contains(word.spelling))
  }
}

test "the sheet says how many words to find, and has room below the tiles to write them" {
  (grade, count, in_words) = each(
    (Grade.easy, 2, "Two"),
    (Grade.medium, 2, "Two"),
    (Grade.hard, 3, "Three"),
    (Grade.expert, 3, "Three"),
  )
  drawing = read_drawing(svg(set_of(themes, grade)))
  expect drawing.frame[0].text == "{in_words} Words in One Line"
  expect drawing.frame[1].text.starts_with("{in_words} words are mingled")
  expect drawing.slots.size == 8
  for shapes in drawing.slots {
    tile = shapes[1].area
    lines = shapes.filter(shape => shape.kind == :line).map(line => line.area)
    expect lines.size == count and lines.all(line => line.top >= tile.bottom + 80)
    for at in 1..count { expect lines[at - 1].right < lines[at].left }
  }
}

test "no answer is on the sheet, in capitals or not" {
  set = set_of("Afternoon tea: tea, scone, cake, jam\nJam flavors: plum, damson", :easy)
  picture = svg(set).upper_ascii()
  expect set.puzzles.size == 2
  for puzzle in set.puzzles {
    expect not puzzle.words.any(word => picture.contains(word.spelling))
  }
}

test "the longest row stays between the margins" {
  drawn = drawn_letters(svg(set_of("Films: The Sound of Music, Brief Encounters", :easy)))[0]
  expect drawn.size == 30 and drawn.all(each => 140 + 30 <= each.x <= 1960 - 30)
}

test "a group's name can't break the picture" {
  expect svg(set_of("Fish & <chips>: cod, hake", :easy)).contains("Fish &amp; &lt;chips&gt;")
}
