fn words_of(entries: Str) -> List<Word> { word_list.parse("Group: {entries}").groups[0].words }

fn spellings(words: [Word]) -> Text { words.map(word => word.spelling).join(", ") }

// Every way that the decoys come out, over many seeds.
fn outcomes(answer: Str, others: Str) -> List<Text> {
  (words, group) = (words_of(answer), words_of("{others}, {answer}"))
  found = List.filled_by(60, seed => {
    var rng = random.new(seed)
    spellings(decoys(words, group, edit rng))
  })

  Set.of(found).keys().sorted()
}

test outcomes {
  "blackbird, sparrow", "owl, wren, robin, yellowhammer" => ["YELLOWHAMMER, ROBIN"]
  "cat, mouse", "ox, horse, elephant, cow"               => ["COW, HORSE"]
  "hare, mole", "ox, goat"                               => ["GOAT, OX"]
  "ox, horse", "mouse"                                   => ["MOUSE"]
  "ox, horse", "o-x"                                     => [""]
  "hi-fi, ox", "a.b., c’mon, radio"                      => ["C’MON, A.B."]
  "hare, ox", "cat, mouse, ai"                           => ["CAT, AI", "MOUSE, AI"]
  "cat, dog, hen", "cow, pig"                            => ["COW, PIG", "PIG, COW"]
}

test "an entry of 30 letters can be a decoy, but not one of 31" {
  longest = "A-".repeat(30)
  expect outcomes("cat, dog", "{"B".repeat(31)}, {longest}") == [longest]
}

type Length = Int where 2 <= it <= 33
type Lengths = List<Length> where 3 <= it.size <= 12

test "each decoy is as near in length as any word that was still free" (
  lengths: Lengths,
  is_triple: Bool,
  seed: u32,
) {
  group = List.filled_by(
    lengths.size,
    at => word_list.parse_word("{Char(u8(65 + at))}".repeat(lengths[at])),
  )
  answer = group[..2 + Int(is_triple)]
  var rng = random.new(seed), free = group[answer.size..].filter(word => word.spelling.size <= 30)
  found = decoys(answer, group, edit rng)
  expect found.size == min(answer.size, free.size)
  for at, decoy in found {
    expect free.has(decoy)
    expect free.all(
      other => (other.spelling.size - lengths[at]).abs()
        >= (decoy.spelling.size - lengths[at]).abs()
    )
    free.retain(other => other != decoy)
  }
}

// The words are given in every rotation, forward and backward, and that mustn't matter.
fn in_order(entries: Str) -> Text {
  group = words_of(entries)
  sorted = alphabetical(group, group)
  for start in 0..group.size {
    turned = group[start..] + group[..start]
    expect alphabetical(turned, group) == sorted
      and alphabetical(turned.reversed(), group) == sorted
  }

  spellings(sorted)
}

test in_order {
  "ice lolly, éclair, iced bun, fudge"   => "ÉCLAIR, FUDGE, ICED BUN, ICE LOLLY"
  "x-ray, ’cello, cat, xerus, \u{2bc}em" => "CAT, ’CELLO, \u{2bc}EM, XERUS, X-RAY"
  "rosé, rose, roses"                    => "ROSÉ, ROSE, ROSES"
  "roses, rose, rosé"                    => "ROSE, ROSÉ, ROSES"
  "pie, øl, oak, æble, aft"              => "ÆBLE, AFT, OAK, ØL, PIE"
  "жук, ёж, zoo, \u{2bb}ahi, ant"        => "\u{2bb}AHI, ANT, ZOO, ЁЖ, ЖУК"
}
