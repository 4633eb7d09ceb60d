// Puts a syllable's symbols in the order that braille writes them, by the house's rules.
import ./characters { Character }
import ./symbols { Symbol }
import ./unicode_data { Kind }

// A symbol is of the kind of its first character, so a conjunct with its own cell is a consonant.
pub type Pattern = of_kind(Kind) | exactly(List<Character>)

// Symbols that match the patterns are rewritten with the one at `order[0]` first, and so on.
pub type Rule { patterns: List<Pattern>, order: List<Int> }
  claim @patterns.size > 0 and is_permutation(@order, range_list(0, @patterns.size))

// Returns none for an order that would lose or repeat a symbol.
pub fn Rule.of(take patterns: List<Pattern>, take order: List<Int>) -> Rule? {
  if patterns.is_empty() or order.sorted() != List.filled_by(patterns.size, at => at) {
    return none
  }

  Rule { patterns, order }
}

// The first of these symbols are the ones that the rule names, in its order.
spec fn Rule.applies(self, symbols: [Symbol]) -> Bool {
  @patterns.size <= symbols.size and every at, pattern in @patterns {
    match pattern {
      :of_kind(kind) => symbols[at].characters.size > 0 and symbols[at].characters[0].kind == kind
      :exactly(wanted) => symbols[at].characters == wanted
    }
  }
}

spec fn Rule.picks(self, symbols: [Symbol]) -> [Symbol] { @order.filter_map(at => symbols.get(at)) }

// At each symbol the first rule that matches is applied, and the symbols that it took aren't looked
// at again.
pub spec fn in_braille_order(rules: [Rule], symbols: [Symbol]) -> [Symbol] {
  decreases symbols.size

  first = symbols.first() else return []
  match rules.first_where(rule => rule.applies(symbols)) {
    some(rule) => {
      size = rule.patterns.size
      rule.picks(symbols[..size]) + in_braille_order(rules, symbols[size..])
    }
    none => [first] + in_braille_order(rules, symbols[1..])
  }
}

fn Pattern.matches(self, characters: [Character]) -> Bool {
  match self {
    :of_kind(kind) => characters.first()?.kind == kind
    :exactly(wanted) => characters == wanted
  }
}

fn Rule.matches_start(self, symbols: [Symbol]) -> Bool {
  claim result == @applies(symbols)

  @patterns.size <= symbols.size
    and every at, pattern in @patterns { pattern.matches(symbols[at].characters) }
}

fn Rule.apply(self, matched: [Symbol]) -> List<Symbol> {
  require matched.size == @patterns.size
  claim result == @picks(matched)
  claim is_permutation(result, matched)

  picked = @order.map(at => matched[at])
  proof picking_permutes(matched, @order, picked)
  picked
}

// Picking items by a permutation of their positions gives a permutation of the items.
proof fn picking_permutes(items: [Symbol], order: [Int], picked: [Symbol]) {
  require items.size > 0, is_permutation(order, range_list(0, items.size))
  require picked.size == order.size
  require every at in 0..order.size { items.get(order[at]) == picked[at] }
  claim is_permutation(picked, items)

  positions = range_list(0, items.size)

  // The positions in order pick out the items themselves, and `order` only rearranges them.
  permutation_map(order, positions, at => items.get(at) else items[0])
  prove positions.map(at => items.get(at) else items[0]) == items
  prove order.map(at => items.get(at) else items[0]) == picked
}

pub fn reorder(rules: [Rule], symbols: [Symbol]) -> List<Symbol> {
  claim result == in_braille_order(rules, symbols)
  claim is_permutation(result, symbols)

  var reordered = List<Symbol>(), at = 0
  while at < symbols.size {
    invariant 0 <= at <= symbols.size and is_permutation(reordered, symbols[..at])
    invariant reordered + in_braille_order(rules, symbols[at..]) == in_braille_order(rules, symbols)

    if rules.first_where(rule => rule.matches_start(symbols[at..])) is some(rule) {
      reordered.append(rule.apply(symbols[at..at + rule.patterns.size]))
      at += rule.patterns.size
    } else {
      reordered.push(symbols[at])
      at += 1
    }
  }

  reordered
}
