// Hides an answer's words among decoys from their own group.
import random
import ./puzzles { max_tiles }
import ./reading { plain }
import ./word_list { Word }

// It's short enough for a row, and isn't just another spelling of one of the words.
pub spec fn can_join(decoy: Word, words: [Word]) -> Bool {
  decoy.letters.size <= 30 and every word in words { word.letters != decoy.letters }
}

fn distance(one: Word, other: Word) -> Int { (one.letters.size - other.letters.size).abs() }

fn decoy_for(word: Word, chosen: [Word], group: [Word], edit rng: random.Rng) -> Word? {
  claim (result is none) == every other in group { not can_join(other, chosen) }
  claim if result is some(decoy) { group.has(decoy) and can_join(decoy, chosen) }

  spare = group.filter(other => {
    other.letters.size <= max_tiles and chosen.all(each => each.letters != other.letters)
  })

  nearest = try spare.map(other => distance(word, other)).min()
  rng.choice(spare.filter(other => distance(word, other) == nearest))
}

// Each word in turn gets the decoy that's nearest to it in length, until the group runs out.
pub fn decoys(answer: [Word], group: [Word], edit rng: random.Rng) -> List<Word> {
  claim every decoy in result { group.has(decoy) and can_join(decoy, answer) }
  claim result.size <= answer.size
  claim result.is_empty()
    == (answer.is_empty() or every other in group { not can_join(other, answer) })

  var chosen = copy answer
  for word in answer {
    decoy = decoy_for(word, chosen, group, edit rng) else break
    chosen.push(decoy)
  }

  chosen.split_off(answer.size)
}

// Words with the same plain letters go in the group's order. The order that they came in would set
// the true ones apart.
pub fn alphabetical(words: [Word], group: [Word]) -> List<Word> {
  claim is_permutation(result, words)

  words.sorted_by(word => (plain(word.letters), group.find(word) else panic("it's from the group")))
}
