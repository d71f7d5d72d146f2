// Gives the verdict on one translation.
import ./compare { Fault, Original }
import ./matching { Match }
import ./messages { Message }

// Something that only the translator can settle. It doesn't fail the translation.
pub type Warning =
  | ambiguous(written: List<Text>, arguments: List<Int>)
  | count_left_out(argument: Int)

// A translation passes if it has no fault.
pub data Review { fault: Fault?, warnings: List<Warning> = [] }

// Finds a placeholder that has the right type but gets another one's value, as in "%x %u" for
// "%u %x".
fn swap_fault(translation: Message, matches: [Match]) -> Fault? {
  for group in matches {
    candidates = Set.of(group.candidates)
    for position in group.positions {
      placeholder = translation.format.placeholders[position]
      if not candidates.has(placeholder.binding()) {
        return :swapped(placeholder.written, placeholder.value.argument)
      }
    }
  }

  none
}

fn ambiguity(translation: Message, group: Match) -> Warning {
  :ambiguous(
    group.positions.map(position => translation.format.placeholders[position].written),
    group.candidates.map(binding => Int(binding.value)),
  )
}

// Returns the warnings for a translation that has no fault.
fn cautions(original: Original, translation: Message) -> List<Warning> {
  var warnings = List<Warning>()
  if translation.count < original.passed.size {
    warnings.push(:count_left_out(original.passed.size))
  }

  warnings
}

pub fn review(original: Original, translation: Message) -> Review {
  claim if result.fault is none {
    every read in translation.reads { compare.is_passed(original, read) }
  }

  // Where nothing can be matched, there's no swap or ambiguity to report.
  sources = original.message.format.placeholders
  matches = matching.find_matches(sources, translation.format.placeholders) else []
  fault = original.fault(translation) else swap_fault(translation, matches)

  unsettled = matches.filter(group => not group.is_certain())
  var warnings = unsettled.map(group => ambiguity(translation, group))
  if fault is none { warnings.append(cautions(original, translation)) }

  Review { fault, warnings }
}
