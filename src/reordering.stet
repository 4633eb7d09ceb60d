// Puts a syllable's signs in the order that braille writes them, by the house's rules.
import ./characters { Character }
import ./signs { Sign }
import ./unicode_data { Kind }

// A sign is of the kind of its first character, so a conjunct with its own cell is a consonant.
pub type Pattern = of_kind(Kind) | exactly(List<Character>)

// Signs that match the patterns are rewritten with the one at `order[0]` first, and so on.
pub type Rule { patterns: List<Pattern>, order: List<Int> }
  claim @patterns.size > 0 and is_permutation(@order, range_list(0, @patterns.size))

// Returns none for an order that would lose or repeat a sign.
pub fn Rule.of(take patterns: List<Pattern>, take order: List<Int>) -> Rule? {
  if patterns.is_empty() or order.sorted() != List.filled_by(patterns.size, at => at) {
    return none
  }

  Rule { patterns, order }
}

// The first of these signs are the ones that the rule names, in its order.
spec fn Rule.applies(self, signs: [Sign]) -> Bool {
  @patterns.size <= signs.size and every at, pattern in @patterns {
    match pattern {
      :of_kind(kind) => signs[at].characters.size > 0 and signs[at].characters[0].kind == kind
      :exactly(wanted) => signs[at].characters == wanted
    }
  }
}

spec fn Rule.picks(self, signs: [Sign]) -> [Sign] { @order.filter_map(at => signs.get(at)) }

// At each sign the first rule that matches is applied, and the signs that it took aren't looked at
// again.
pub spec fn in_braille_order(rules: [Rule], signs: [Sign]) -> [Sign] {
  decreases signs.size

  first = signs.first() else return []
  match rules.first_where(rule => rule.applies(signs)) {
    some(rule) => {
      size = rule.patterns.size
      rule.picks(signs[..size]) + in_braille_order(rules, signs[size..])
    }
    none => [first] + in_braille_order(rules, signs[1..])
  }
}

fn Pattern.matches(self, characters: [Character]) -> Bool {
  match self {
    :of_kind(kind) => characters.first()?.kind == kind
    :exactly(wanted) => characters == wanted
  }
}

fn Rule.matches_start(self, signs: [Sign]) -> Bool {
  claim result == @applies(signs)

  @patterns.size <= signs.size
    and every at, pattern in @patterns { pattern.matches(signs[at].characters) }
}

fn Rule.apply(self, matched: [Sign]) -> List<Sign> {
  require matched.size == @patterns.size
  claim result == @picks(matched)
  claim is_permutation(result, matched)

  picked = @order.map(at => matched[at])
  proof picking_permutes(matched, @order, picked)
  picked
}

// Picking items by a permutation of their positions gives a permutation of the items.
proof fn picking_permutes(items: [Sign], order: [Int], picked: [Sign]) {
  require items.size > 0, is_permutation(order, range_list(0, items.size))
  require picked.size == order.size
  require every at in 0..order.size { items.get(order[at]) == picked[at] }
  claim is_permutation(picked, items)

  positions = range_list(0, items.size)

  // The positions in order pick out the items themselves, and `order` only rearranges them.
  permutation_map(order, positions, at => items.get(at) else items[0])
  prove positions.map(at => items.get(at) else items[0]) == items
  prove order.map(at => items.get(at) else items[0]) == picked
}

pub fn reorder(rules: [Rule], signs: [Sign]) -> List<Sign> {
  claim result == in_braille_order(rules, signs)
  claim is_permutation(result, signs)

  var reordered = List<Sign>(), at = 0
  while at < signs.size {
    invariant 0 <= at <= signs.size and is_permutation(reordered, signs[..at])
    invariant reordered + in_braille_order(rules, signs[at..]) == in_braille_order(rules, signs)

    if rules.first_where(rule => rule.matches_start(signs[at..])) is some(rule) {
      reordered.append(rule.apply(signs[at..at + rule.patterns.size]))
      at += rule.patterns.size
    } else {
      reordered.push(signs[at])
      at += 1
    }
  }

  reordered
}
