// Finds the characters that make a syllable malformed. A well-formed one is
//
//     (consonant [nukta] virama [joiner])* consonant [nukta] (virama | [vowel_sign] [modifier])
//     or: vowel [modifier]
import ./characters { Character, visible_kind_before }
import ./faults { Problem }
import ./unicode_data { Kind }

const colon = Character { value: ':', kind: :other }

pub fn problem_at(line: [Character], at: Int) -> Problem? {
  require 0 <= at < line.size

  // One vowel sign directly after another never passes.
  claim if at > 0 and line[at - 1].kind is :vowel_sign and line[at].kind is :vowel_sign {
    result is not none
  }

  // A combining mark of any kind is reported as doubled just if it directly follows the same one.
  spec is_doubled = at > 0
    and line[at - 1] == line[at]
    and line[at].kind is :vowel_sign | :nukta | :virama | :modifier | :accent
  claim is_doubled == (result is some(:doubled_vowel_sign | :doubled_sign))

  // The only invisible character that passes is a joiner inside a conjunct.
  claim if line[at].kind is :joiner | :invisible {
    (result is none)
      == (line[at].kind is :joiner
        and 0 < at < line.size - 1
        and line[at - 1].kind is :virama
        and line[at + 1].kind is :consonant)
  }

  // A colon is reported just if it's where a visarga could be, and a letter follows it.
  spec is_colon = line[at] == Character { value: ':', kind: :other }
  claim if is_colon {
    (result is not none)
      == (0 < at < line.size - 1
        and may_follow(line[at - 1].kind, :modifier)
        and line[at + 1].kind is :consonant | :vowel)
  }

  // Anything else passes just where the grammar allows it, unless it's doubled or is a vowel after
  // a virama.
  claim if line[at].kind is not (:joiner | :invisible) and not is_colon {
    (result is none)
      == (may_follow(visible_kind_before(line, at) else :space, line[at].kind)
        and not is_doubled
        and not (line[at].kind is :vowel and characters.has_open_virama(line, at)))
  }

  character = line[at]
  if character.kind is :invisible { return :invisible }
  if character.kind is :joiner {
    return if joins_conjunct(line, at) { none } else { :stray_joiner }
  }

  if at > 0 and line[at - 1] == character and character.is_combining() {
    return if character.kind is :vowel_sign { :doubled_vowel_sign } else { :doubled_sign }
  }

  // र् before इ looks like ई in print.
  if character.kind is :vowel and characters.follows_virama(line, at) { return :vowel_after_virama }

  // A colon looks like a visarga in print.
  if character == colon and is_between_letters(line, at) { return :colon_for_visarga }

  // An invisible character is reported by itself, and doesn't put the next one at fault too.
  sequence_problem(visible_kind_before(line, at) else :space, character.kind)
}

// The grammar above, by what each kind may follow. An accent only needs something to be written on.
spec fn may_follow(before: Kind, kind: Kind) -> Bool {
  match kind {
    :nukta => before is :consonant
    :virama | :vowel_sign => before is :consonant | :nukta
    :modifier => before is :consonant | :nukta | :vowel | :vowel_sign
    :accent => before is not :space
    :consonant | :vowel | :digit | :space | :other | :joiner | :invisible => true
  }
}

fn joins_conjunct(line: [Character], at: Int) -> Bool {
  require 0 <= at < line.size

  line.get(at - 1)?.kind == :virama and line.get(at + 1)?.kind == :consonant
}

fn is_between_letters(line: [Character], at: Int) -> Bool {
  require 0 <= at < line.size

  line.get(at - 1)?.kind is some(:consonant | :nukta | :vowel | :vowel_sign)
    and line.get(at + 1)?.kind is some(:consonant | :vowel)
}

// Many of these look right in print. अ with the sign for aa looks like आ, and half of ख with that
// sign looks like ख.
table sequence_problem(before: Kind, kind: Kind) -> Problem? {
  _                     | :consonant or :vowel or :digit or :space or :other or :joiner or :invisible => none
  :space                | _                                   => :no_letter
  _                     | :accent                             => none
  :consonant            | _                                   => none
  :nukta                | :vowel_sign or :virama or :modifier => none
  :vowel or :vowel_sign | :modifier                           => none
  :vowel                | _                                   => :sign_on_vowel
  :vowel_sign           | :vowel_sign                         => :second_vowel_sign
  :virama               | _                                   => :sign_after_virama
  :digit or :other      | _                                   => :no_letter
  _                     | _                                   => :misplaced_sign
}
