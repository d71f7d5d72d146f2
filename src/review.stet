// Gives the verdict on one translation.
import ./compare { Fault, Original }
import ./formats { Placeholder }
import ./matching { Match }
import ./messages { Message }

// Something that only the translator can settle. It doesn't fail the translation.
pub type Warning =
  | ambiguous(written: List<Text>, arguments: List<Int>)
  | count_left_out(argument: Int)
  | reads_further(written: Text, limit: Int)

// A translation passes if it has no fault.
pub data Review { fault: Fault?, warnings: List<Warning> = [] }

pub fn Review.has_ambiguity(self) -> Bool { @warnings.any(warning => warning is :ambiguous(_, _)) }

// Whether each of the match's placeholders gets the arguments of one of its candidates.
spec fn gets_candidates(translation: Message, matched: Match) -> Bool {
  every position in matched.positions {
    if translation.format.placeholders.get(position) is some(found) {
      matched.candidates.has(found.binding())
    }
  }
}

// Finds a placeholder that has the right type but gets another one's value, as in "%x %u" for
// "%u %x".
fn swap_fault(translation: Message, matches: [Match]) -> Fault? {
  claim (result is none) == every matched in matches { gets_candidates(translation, matched) }
  claim result is none | some(:swapped(_, _))

  for matched in matches {
    candidates = Set.of(matched.candidates)
    for position in matched.positions {
      placeholder = translation.format.placeholders[position]
      if not candidates.has(placeholder.binding()) {
        return :swapped(placeholder.written, placeholder.value.argument)
      }
    }
  }

  none
}

fn ambiguity(translation: Message, matched: Match) -> Warning {
  :ambiguous(
    matched.positions.map(position => translation.format.placeholders[position].written),
    Set.of(matched.candidates.map(binding => Int(binding.value))).keys(),
  )
}

// Returns how much of a string the placeholder may read, or none if it's not a string. It's none
// for a star too, which the comparison has already tied to the original's, and which may be as low
// as 0.
fn reach(placeholder: Placeholder) -> Int? {
  if placeholder.value.kind is not :string | :wide_string { return none }

  match placeholder.precision {
    :absent => Int.max_value()
    :fixed(_, limit) => limit
    :star(_) => none
  }
}

// The original's precision, as in %.4s, may be all that stops printf at the end of a buffer.
fn longer_reads(original: Original, translation: Message) -> List<Warning> {
  var limits = Map<Int, Int>()
  for source in original.message.format.placeholders {
    extent = reach(source) else continue
    edit limit = limits.get_or_insert(source.value.argument, extent)
    limit = max(limit, extent)
  }

  translation.format.placeholders.filter_map(found => {
    limit = try limits.get(found.value.argument)
    if try reach(found) > limit { Warning.reads_further(found.written, limit) } else { none }
  })
}

// Returns the warnings for a translation that has no fault.
fn cautions(original: Original, translation: Message) -> List<Warning> {
  var warnings = longer_reads(original, translation)
  if translation.count < original.passed.size {
    warnings.push(:count_left_out(original.passed.size))
  }

  warnings
}

// Where nothing can be matched, there's no swap or ambiguity to report.
fn matches_for(original: Original, translation: Message) -> List<Match> {
  spec sources = original.message.format.placeholders
  spec placeholders = translation.format.placeholders
  claim if compare.is_safe(original, translation) {
    every matched in result {
      gets_candidates(translation, matched)
        or any found in placeholders { not matching.may_be_in_place(sources, placeholders, found) }
    }
  }

  claim if matching.has_open_choice(sources, placeholders) {
    result.any(matched => not matched.is_certain())
      or (not compare.is_safe(original, translation)
        and matching.find_matches(sources, placeholders) is none)
  }

  proof safe_has_room(original, translation)
  matching.find_matches(original.message.format.placeholders, translation.format.placeholders)
    else []
}

pub fn review(original: Original, translation: Message) -> Review {
  // The harm, apart from the rules below: what passes reads each argument as the type that's
  // passed.
  claim if result.fault is none {
    every read in translation.reads { compare.is_passed(original, read) }
  }

  // The comparison's fault always stands, and a swap is the only other.
  claim if original.fault(translation) is some(fault) {
    result.fault == fault
  } else {
    result.fault is none | some(:swapped(_, _))
  }

  // It's only accused of a swap if a clue rules out the argument that some placeholder gets.
  spec sources = original.message.format.placeholders
  spec placeholders = translation.format.placeholders
  claim if result.fault is some(:swapped(_, _)) {
    any found in placeholders { not matching.may_be_in_place(sources, placeholders, found) }
  }

  // A number in the wrong place is the error that's shown, and comes with no warning.
  spec is_misplaced = compare.misplaces_number(original, translation)
  claim if is_misplaced {
    result.fault == :misplaced_number and result.warnings.is_empty()
  }

  // Otherwise she's told of an ambiguity exactly when some placeholder has several candidates.
  claim is_misplaced
    or result.has_ambiguity()
      == matches_for(original, translation).any(matched => not matched.is_certain())

  // If nothing shows which placeholder is which, she's told. The only other exception is a
  // translation that fails anyway, and has more placeholders of some shape than the original.
  claim if matching.has_open_choice(sources, placeholders) and not is_misplaced {
    result.has_ambiguity()
      or (result.fault is not none and matching.find_matches(sources, placeholders) is none)
  }

  mismatch = original.fault(translation)
  if mismatch is some(:misplaced_number) { return Review { fault: mismatch } }

  matches = matches_for(original, translation)
  fault = mismatch else swap_fault(translation, matches)

  unsettled = matches.filter(matched => not matched.is_certain())
  var warnings = unsettled.map(matched => ambiguity(translation, matched))
  if fault is none { warnings.append(cautions(original, translation)) }

  Review { fault, warnings }
}

// The whole check can be satisfied, since a copy of the original passes.
pub proof fn a_copy_passes(original: Original) {
  claim review(original, original.message).fault is none

  compare.a_copy_is_safe(original)
}

// A translation that passes always has matches.
proof fn safe_has_room(original: Original, translation: Message) {
  spec sources = original.message.format.placeholders
  spec placeholders = translation.format.placeholders
  claim if compare.is_safe(original, translation) { matching.has_room(sources, placeholders) }

  if compare.is_safe(original, translation) { matching.enough_sources(sources, placeholders) }
}
