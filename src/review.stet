// Gives the verdict on one translation.
import ./compare { Fault, Original }
import ./messages { Message }

pub data Review { fault: Fault? }

fn review_message(original: Original, translation: Message) -> Review {
  claim if result.fault is none {
    every read in translation.reads { compare.is_passed(original, read) }
  }

  Review { fault: original.fault(translation) }
}

pub fn review(original: Original, text: Str) -> Review {
  translation = compare.parse_message(text) catch fault { return Review { fault } }
  review_message(original, translation)
}
