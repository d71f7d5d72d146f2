// Remembers the translator's answers for the rest of the run, so that she isn't asked twice.
import ./choices { Answer, Question }
import ./compare { Original }
import ./messages { Message }
import ./repairs

// What a repeat has in common with the question that she answered. Another wording may have another
// word order, so her answer shows nothing about it.
pub data Topic { original: Text, listed: List<Text>, wording: Text }

pub fn topic(original: Original, translation: Message, question: Question) -> Topic {
  claim result.original == original.message.text

  Topic {
    original: original.message.text,
    listed: question.written(translation),
    wording: translation.format.without_numbers(),
  }
}

// The numbers of an accepted answer, and the text that they made.
pub data Remembered { numbers: List<Int>, text: Text }

pub data Memory { answers: Map<Topic, Remembered> = Map() }

pub fn Memory.remember(edit self, take about: Topic, answer: Answer) {
  @answers[about] = Remembered { numbers: answer.numbers, text: answer.numbered.text }
}

// Returns the translation as she has numbered it before, or none if she has to be asked.
pub fn Memory.recall(
  self,
  original: Original,
  translation: Message,
  question: Question,
) -> Message? {
  claim if result is some(numbered) { repairs.is_valid_numbering(original, translation, numbered) }

  // It has the numbers of her answer, and is the very text that they made then.
  claim if result is some(numbered) {
    @answers.get(topic(original, translation, question)) is some(earlier)
      and question.has_numbers(numbered, earlier.numbers)
      and numbered.text == earlier.text
  }

  earlier = try @answers.get(topic(original, translation, question))
  numbered = question.fill(original, translation, earlier.numbers) catch _ { return none }

  // Her own numbers on the other placeholders can put the same words in another order.
  if numbered.text == earlier.text { numbered } else { none }
}
