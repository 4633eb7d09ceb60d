import ./helpers { characters_of, one_of_each_kind, text_of, words_over }

fn problems_in(text: Str) -> List<(Int, Problem)> {
  word = characters_of(text)
  var found = List<(Int, Problem)>()
  for at in 0..word.size {
    if problem_at(word, at) is some(problem) { found.push((at, problem)) }
  }

  found
}

test "well-formed words have no faults" {
  words = "नेपाल काठमाडौँ स्त्री दुःख आउँछन्। ज़्यादा २०८३मा गर्\u{200d}यो सम्\u{200c}झना ॐ"
  expect problems_in(words) == []
  expect problems_in("छन् अनि") == []
}

test "doubled signs" {
  expect problems_in("कििताब") == [(2, :doubled_vowel_sign)]
  expect problems_in("संंसार") == [(2, :doubled_sign)]
  expect problems_in("छन््") == [(3, :doubled_sign)]
  expect problems_in("\u{95b}\u{93c}") == [(2, :doubled_sign)]
}

test "each repeat of an accent is doubled, wherever it is" {
  accent = characters_of(each("\u{951}", "\u{952}", "\u{301}", "\u{34f}"))
  for word in words_over(characters_of(one_of_each_kind), 3) {
    for at in 0..=word.size {
      tripled = word[..at] + accent + accent + accent + word[at..]
      text = text_of(tripled)
      expect (text, problem_at(tripled, at + 1), problem_at(tripled, at + 2))
        == (text, :doubled_sign, :doubled_sign)
    }
  }
}

test "different accents, and an accent on a virama, are no fault" {
  expect problems_in("क\u{951}\u{952} क\u{951}\u{953}\u{951} क\u{951}क\u{951} क्\u{951}") == []
}

test "sequences that look like something else in print" {
  expect problems_in("क\u{93e}\u{947}") == [(2, :second_vowel_sign)]
  expect problems_in("अ\u{93e}मा") == [(1, :sign_on_vowel)]
  expect problems_in("ख\u{94d}\u{93e}") == [(2, :sign_after_virama)]
  expect problems_in("लार\u{94d}इ") == [(4, :vowel_after_virama)]
  expect problems_in("ह\u{901}\u{941}") == [(2, :misplaced_sign)]
}

test "an accent doesn't hide a vowel that was typed after a virama" {
  expect problems_in("लार\u{951}\u{94d}इ") == [(5, :vowel_after_virama)]
}

test "a colon is only a fault directly between letters" {
  expect problems_in(each("दु:ख", "ज़:आ", "कइ:क", "मन:क")) == [(2, :colon_for_visarga)]
  expect problems_in("पुन: १०:३० सत्:क सं:क :क क:१ क::क क\u{951}:क क:") == []
}

test "signs with no letter" {
  expect problems_in("िक") == [(0, :no_letter)]
  expect problems_in("क ि") == [(2, :no_letter)]
  expect problems_in("१ः") == [(1, :no_letter)]
  expect problems_in("\u{301}") == [(0, :no_letter)]
}

test "stray joiners and other invisible characters" {
  expect problems_in("\u{200d}क") == [(0, :stray_joiner)]
  expect problems_in("क\u{200d}ि") == [(1, :stray_joiner)]
  expect problems_in("छन्\u{200c}") == [(3, :stray_joiner)]
  expect problems_in("र्\u{200d}\u{200d}य") == [(2, :stray_joiner), (3, :stray_joiner)]
  expect problems_in("क\u{200b}ि") == [(1, :invisible)]
  expect problems_in("कि\u{200d}ि") == [(2, :stray_joiner), (3, :second_vowel_sign)]
}

// One character of each kind that the grammar names, and a letter for it in a shape.
const alphabet: [(Char, Character); 8] = [
  ('C', Character { value: 'क', kind: :consonant }),
  ('V', Character { value: 'इ', kind: :vowel }),
  ('S', Character { value: '\u{93f}', kind: :vowel_sign }),
  ('N', Character { value: '\u{93c}', kind: :nukta }),
  ('H', Character { value: '\u{94d}', kind: :virama }),
  ('M', Character { value: '\u{902}', kind: :modifier }),
  ('J', Character { value: '\u{200d}', kind: :joiner }),
  ('P', Character { value: '।', kind: :other }),
]

// Folds each part that the grammar allows into the letter that carries it, and sees what's left.
fn fits_grammar(shape: Str) -> Bool {
  conjuncts = shape.replace("CN", "C").replace("HJC", "HC").replace("CH", "P")
  rest = conjuncts.replace("CS", "V").replace("C", "V").replace("VM", "V")
  not shape.contains("HV") and rest.bytes.all(letter => letter is 'V' | 'P')
}

test "a word of up to five characters passes exactly when it fits the grammar" {
  for size in 0..=5 {
    for number in 0..alphabet.size.pow(size) {
      var shape = "", word = List<Character>(), rest = number
      for _ in 0..size {
        (letter, character) = alphabet[rest % alphabet.size]
        shape.push_char(letter)
        word.push(character)
        rest /= alphabet.size
      }

      passes = every at in 0..size { problem_at(word, at) is none }
      expect (shape, passes) == (shape, fits_grammar(shape))
    }
  }
}

fn is_misspelled(word: [Character]) -> Bool {
  any at in 0..word.size { problem_at(word, at) is not none }
}

// The word's only fault is that the accent at this place is doubled.
fn only_doubles_accent(word: [Character], at: Int) -> Bool {
  at < word.size and word[at].kind is :accent and every place in 0..word.size {
    problem_at(word, place) == if place == at { :doubled_sign } else { none }
  }
}

test "an accent never hides a misspelling, unless it parts a different accent from its double" {
  accent = characters_of("\u{951}")
  for word in words_over(characters_of(one_of_each_kind), 4) {
    if not is_misspelled(word) { continue }
    for at in 0..=word.size {
      accented = word[..at] + accent + word[at..]
      text = text_of(accented)
      is_parted = only_doubles_accent(word, at) and word[at] != accent[0]
      expect (text, is_misspelled(accented)) == (text, not is_parted)
    }
  }
}
