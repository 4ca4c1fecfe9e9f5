import ./grades { Grade }
import ./helpers { set_of, themes }

fn choices_in(text: Str) -> List<Text> {
  make(:choices, set_of(text, :medium), word_list.parse(text)).map(hint => hint.text())
}

test choices_in {
  "Pets: cat, dog\nWild: fox"                                    => ["D__ + C__"]
  "Pets: cat, dog, {"o".repeat(31)}"                             => ["D__ + C__"]
  "Cooling: ice-cream\nTreats: ice cream, custard, Icecream, ox" => ["CUSTARD, ICE CREAM, OX"]
  "Afternoon tea: tea, scone, muffin"                            => ["MUFFIN, SCONE, TEA"]
  "Jo’s: cat, dog\nJO'S: tortoises"                              => ["CAT, DOG, TORTOISES"]
}

test "each row of a real list has its own words and as many decoys, all from its group" {
  (list, set) = (word_list.parse(themes), set_of(themes, each(Grade.all)))
  made = make(:choices, set, list)
  expect made.size == 8
  for at, puzzle in set.puzzles {
    :choices(words) = made[at] else panic("there are decoys to spare")
    spellings = words.map(word => word.spelling.replace(" ", ""))
    expect spellings.is_sorted() and Set.of(spellings).size == 2 * puzzle.words.size
    expect puzzle.words.all(word => words.has(word))
    expect list.groups.any(
      group => group.name == puzzle.theme and words.all(word => group.words.has(word))
    )
  }
}

test "the seed draws the ties" {
  (list, set) = (word_list.parse(themes), set_of(themes, :easy))
  expect make(:choices, set, list) == make(:choices, set, list)
  expect make(:choices, set, list) != make(:choices, PuzzleSet { ..set, seed: 2 }, list)
}
