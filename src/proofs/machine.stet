// Lemmas on following the strings back from a card.
part of machine

// A chain of as many strings as there are shelves has to come back to some shelf.
proof fn long_chain_is_a_loop(built: Machine, card: Card) {
  require built.shelf_of(card) is not none and built.upstream(card, shelf_count) is not none
  claim built.waits_on_loop(card)

  prove every strings in 0..=shelf_count { shelf_upstream(built, card, strings) >= 0 } by {
    chain_is_laid(built, card, strings, shelf_count)
  }

  counts = range_list(0, shelf_count + 1)
  if not built.waits_on_loop(card) {
    pigeonhole_in_range(counts, strings => shelf_upstream(built, card, strings), 0, shelf_count)
  }
}

spec fn shelf_upstream(built: Machine, card: Card, strings: Int) -> Int {
  link = built.upstream(card, strings) else return -1
  built.shelf_of(link) else -1
}

proof fn chain_is_laid(built: Machine, card: Card, strings: Int, length: Int) {
  require built.shelf_of(card) is not none
  require 0 <= strings <= length and built.upstream(card, length) is not none
  claim built.upstream(card, strings) is some(link) and built.shelf_of(link) is not none
}
