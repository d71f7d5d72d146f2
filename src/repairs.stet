// Proposes numbered placeholders that keep the translator's word order.
import ./compare { Original }
import ./formats { Binding }
import ./matching { Match }
import ./messages { Message }
import ./review
import ./wording

// Whether `numbered` passes the check, and is her translation but for its numbers.
pub spec fn is_valid_numbering(
  original: Original,
  translation: Message,
  numbered: Message,
) -> Bool {
  opaque  // Most proofs only hand this fact on, and get lost if they look inside it.

  review.review(original, numbered).fault is none
    and wording.differs_only_in_numbers(numbered.text, translation.text)
}

// Numbers each placeholder as its match says. Returns none if that would take a guess.
pub fn propose(translation: Message, matches: [Match]) -> Text? {
  claim (result is not none) == every matched in matches { matched.candidates.size == 1 }

  if not matches.all(matched => matched.is_certain()) { return none }

  var bindings = Map<Size, Binding>()
  for matched in matches {
    for position in matched.positions { bindings[position] = matched.candidates[0] }
  }

  translation.format.spelling(position => bindings.get(position) else panic("each has a match"))
}

// A proposal goes through the scan and the C library like any translation.
pub fn read_proposal(translation: Message, text: Str) -> Message {
  proposal = compare.parse_message(text)
  if not wording.differs_only_in_numbers(proposal.text, translation.text) {
    panic("numbering changed the wording")
  }

  if proposal.format.without_numbers() != translation.format.without_numbers() {
    panic("numbering changed how the placeholders are read")
  }

  proposal
}

// Returns the translation with numbers that mend it, or none if numbers alone can't.
pub fn suggest(original: Original, translation: Message) -> Message? {
  claim if result is some(repair) { is_valid_numbering(original, translation, repair) }

  // It differs only in its numbers as it's scanned, too.
  claim if result is some(repair) {
    repair.format.without_numbers() == translation.format.without_numbers()
  }

  // The harms, apart from those rules: a repair changes nothing but digits and $, and it reads
  // every argument as the type that's passed.
  claim if result is some(repair) {
    wording.apart_from_digits(repair.text) == wording.apart_from_digits(translation.text)
  }

  claim if result is some(repair) {
    every read in repair.reads { compare.is_passed(original, read) }
  }

  // There's none while she has been told that a choice is hers.
  claim if review.review(original, translation) returns outcome {
    result is none or not outcome.has_ambiguity()
  }

  // Nor is there one if nothing shows which placeholder is which, whether or not she was told.
  claim if matching.has_open_choice(
    original.message.format.placeholders, translation.format.placeholders,
  ) {
    result is none
  }

  sources = original.message.format.placeholders
  matches = try matching.find_matches(sources, translation.format.placeholders)

  repair = read_proposal(translation, try propose(translation, matches)) catch _ { return none }
  if review.review(original, repair).fault is none { repair } else { none }
}
