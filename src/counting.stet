// How often each thing was given.

pub fn counted<T: Key + Copy>(items: [T]) -> Map<T, Int> {
  claim every item: T { result.has(item) == items.has(item) }
  claim every item, count in result { count == items.count(it => it == item) }

  var counts = Map<T, Int>()
  for item in items { counts.get_or_insert(item, 0) += 1 }
  counts
}

// Each text once, with the commonest first. A tie goes to `favorite`, and then by the alphabet, so
// that nothing depends on who answered first.
pub fn commonest_first(texts: [Text], favorite: Text? = none) -> List<Text> {
  claim every text: Text { result.has(text) == texts.has(text) }
  claim every text in texts {
    texts.count(it => it == text) <= texts.count(it => it == result[0])
  }

  counts = counted(texts)
  ranked = counts.keys().sorted_by(it => (-(counts.get(it) else never), it != favorite, copy it))
  prove every text in ranked { (counts.get(text) else 0) <= (counts.get(ranked[0]) else 0) }
  ranked
}
