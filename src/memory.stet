// Remembers what the translator has answered and skipped for the rest of the run, so that she's
// only asked what she hasn't answered.
import ./asking
import ./catalog { Entry, Form }
import ./choices { Question }
import ./compare { Original }
import ./messages { Message }
import ./repairs

// What a repeat has in common with the question that she answered. Another wording may have another
// word order, so her answer shows nothing about it.
data Topic { original: Text, listed: List<Text>, wording: Text }

fn topic(original: Original, translation: Message, question: Question) -> Topic {
  claim result.original == original.message.text

  Topic {
    original: original.message.text,
    listed: question.written(translation),
    wording: translation.format.without_numbers(),
  }
}

// The numbers of an accepted answer, and the text that they made.
data Remembered { numbers: List<Int>, text: Text }

// `shown` is what a question calls the file. `real_path` is the same under each of the file's
// names, and is only looked up for --ask.
pub data FileNames { shown: Text, real_path: Text? }

// Picks out one translation, in a way that a save doesn't change.
data Spot { real_path: Text?, line: Int, context: Text?, singular: Text, keyword: Text }

fn spot(file: FileNames, entry: Entry, form: Form) -> Spot {
  Spot {
    real_path: file.real_path,
    line: form.line,
    context: entry.context,
    singular: entry.singular,
    keyword: form.keyword,
  }
}

// All that --ask carries from one question to the next, and from file to file.
pub type Memory {
  answers: Map<Topic, Remembered> = Map(),
  skipped: Set<Spot> = Set(),  // These come up again if their file is named twice.
  has_input_ended: Bool = false,
}

pub fn Memory.new() -> Memory { Memory {} }

// Returns the translation as she has numbered it before, or none if she has to be asked.
fn Memory.recall(self, original: Original, translation: Message, question: Question) -> Message? {
  claim if result is some(numbered) { repairs.is_valid_numbering(original, translation, numbered) }

  // It has the numbers of her answer, and is the very text that they made then.
  claim if result is some(numbered) {
    @answers.get(topic(original, translation, question)) is some(earlier)
      and question.has_numbers(numbered, earlier.numbers)
      and numbered.text == earlier.text
  }

  earlier = try @answers.get(topic(original, translation, question))
  numbered = question.fill(original, translation, earlier.numbers) catch _ { return none }

  // Her own numbers on the other placeholders can put the same words in another order.
  if numbered.text == earlier.text { numbered } else { none }
}

// Returns the translation as she numbers it, now or earlier, or none if the choice stays open.
pub fn Memory.recall_or_ask(
  edit self,
  file: FileNames,
  entry: Entry,
  form: Form,
  original: Original,
  translation: Message,
  question: Question,
) -> Message? {
  claim if succeeds and result is some(numbered) {
    repairs.is_valid_numbering(original, translation, numbered)
  }

  // The text is her answer to this question, or else one that she gave before on this topic.
  spec about = topic(original, translation, question)
  claim if succeeds and result is some(numbered) {
    (any asking.ask(_, _, against, written, _) returned :answered(answer) {
      against == original and written == translation and answer.numbered == numbered
    }) or ((old @answers).get(about) is some(earlier) and earlier.text == numbered.text)
  }

  // She's asked just when there's no answer to recall, and the input hasn't ended.
  claim (asking.ask called) == (not old @has_input_ended and Memory.recall returned none)

  // An accepted answer is remembered in place of any earlier one, and nothing else is.
  claim every asking.ask(_, _, _, _, _) returned reply {
    if reply is :answered(answer) {
      @answers.get(about) is some(kept)
        and kept.numbers == answer.numbers
        and kept.text == answer.numbered.text
    }
  }

  claim every other: Topic {
    @answers.get(other) == (old @answers).get(other)
      or (other == about and asking.ask returned :answered(_))
  }

  if @recall(original, translation, question) is some(numbered) {
    return if @skipped.has(spot(file, entry, form)) { none } else { numbered }
  }

  if @has_input_ended { return none }

  match asking.ask("{file.shown}:{form.line}", entry, original, translation, question) {
    :answered(answer) => {
      @answers[topic(original, translation, question)] = Remembered {
        numbers: answer.numbers,
        text: answer.numbered.text,
      }

      return answer.numbered
    }
    :skipped => @skipped.add(spot(file, entry, form))
    :ended => @has_input_ended = true
  }

  none
}
