// Gives the verdict on one translation.
import ./compare { Fault, Original }
import ./matching { Match }
import ./messages { Message }

// Something that only the translator can settle. It doesn't fail the translation.
pub type Warning = ambiguous(written: List<Text>, arguments: List<Int>)

// A translation passes if it has no fault.
pub data Review { fault: Fault?, warnings: List<Warning> = [] }

// Finds a placeholder that has the right type but gets another one's value, as in "%x %u" for
// "%u %x".
fn swap_fault(translation: Message, matches: [Match]) -> Fault? {
  for group in matches {
    candidates = Set.of(group.candidates)
    for position in group.positions {
      placeholder = translation.format.placeholders[position]
      if not candidates.has(placeholder.binding()) {
        return :swapped(placeholder.written, placeholder.value.argument)
      }
    }
  }

  none
}

fn ambiguity(translation: Message, group: Match) -> Warning {
  :ambiguous(
    group.positions.map(position => translation.format.placeholders[position].written),
    group.candidates.map(binding => Int(binding.value)),
  )
}

pub fn review(original: Original, translation: Message) -> Review {
  claim if result.fault is none {
    every read in translation.reads { compare.is_passed(original, read) }
  }

  fault = original.fault(translation)
  sources = original.message.format.placeholders
  matches = matching.find_matches(sources, translation.format.placeholders)
    else return Review { fault }

  unsettled = matches.filter(group => not group.is_certain())
  Review {
    fault: fault else swap_fault(translation, matches),
    warnings: unsettled.map(group => ambiguity(translation, group)),
  }
}
