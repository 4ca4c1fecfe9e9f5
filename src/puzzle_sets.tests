// A piece of a phrase, as a name and an entry might each have it.
table Piece   | in_name: Str | in_entry: Str {
  letter      | "a"          | "A"
  accent      | "é"          | "e"
  and_sign    | "&"          | "and"
  spaced_sign | " & "        | "-and-"
  name_okina  | "ʻ"          | ""
  entry_okina | ""           | "ʻ"
}

type Phrase = List<Piece> where it.size <= 4
type Place = own_heading | other_heading | title

fn woven_under(name: Str, place: Place, entries: Str, seed: u32) -> List<Text> {
  list = word_list.parse(match place {
    :own_heading => "{name}: {entries}"
    :other_heading => "Things: {entries}\n{name}:"
    :title => "Things: {entries}"
  })

  own_title = if place == :title { titles.parse(name) } else { none }
  make(list, Request { groups: list.groups, grade: :easy, count: 1, seed, own_title }).puzzles
    .flat_map(puzzle => puzzle.words.map(word => word.spelling))
    .sorted()
}

test "a phrase in a title or a heading isn't woven, however each writes AND and the ʻokina" (
  phrase: Phrase,
  place: Place,
  seed: u32,
) {
  name = "Our K{phrase.map(piece => piece.in_name).join("")}p & more"
  entry = "k{phrase.map(piece => piece.in_entry).join("")}p"
  expect woven_under(name, place, "{entry}, fig, owl", seed) == ["FIG", "OWL"]

  // It's only kept out by a name that has it.
  expect woven_under("Our Hawaiʻi & more", place, "{entry}, quilt", seed).size == 2
}
