// Works out what to ask where a choice is the translator's, and what her answer makes of the text.
import ./compare { Fault, Original }
import ./matching { Match }
import ./messages { Message }
import ./repairs
import ./review

// A placeholder that she has to number, and which of the question's matches has it.
pub data Choice { position: Size, match_index: Size }

// `listed` is in her word order.
pub data Question { matches: List<Match>, listed: List<Choice> }

pub type Refusal = not_offered | fails_check(Fault)

// Whether an argument's number is enough to pick one of its candidates, stars and all.
fn has_distinct_values(matched: Match) -> Bool {
  Set.of(matched.candidates.map(binding => binding.value)).size == matched.candidates.size
}

// Returns none if there's nothing to choose, or if a number couldn't settle it.
pub fn question(original: Original, translation: Message) -> Question? {
  // She's asked about every placeholder whose match leaves more than one candidate.
  claim if result is some(asked) {
    every matched in asked.matches {
      matched.candidates.size == 1 or every position in matched.positions {
        any choice in asked.listed { choice.position == position }
      }
    }
  }

  claim if result is some(asked) {
    matching.find_matches(original.message.format.placeholders, translation.format.placeholders)
      == asked.matches
  }

  sources = original.message.format.placeholders
  matches = try matching.find_matches(sources, translation.format.placeholders)

  var listed = List<Choice>()
  for index, matched in matches {
    if matched.is_certain() { continue }
    if not has_distinct_values(matched) { return none }
    for position in matched.positions { listed.push(Choice { position, match_index: index }) }
  }

  if listed.is_empty() { return none }
  Question { matches, listed: listed.sorted_by(choice => choice.position) }
}

// Returns the listed placeholders as she wrote them.
pub fn Question.written(self, translation: Message) -> List<Text> {
  @listed.map(choice => translation.format.placeholders[choice.position].written)
}

// Gives each listed placeholder the lowest of its choices that no earlier one took. Returns none if
// that would change a number of hers, since she may take `=` for "as it stands".
fn Question.lowest_numbers(self, translation: Message) -> List<Int>? {
  var numbers = List<Int>(), taken = Set<Int>()
  for choice in @listed {
    offered = @matches[choice.match_index].candidates.map(binding => Int(binding.value))
    number = try offered.filter(argument => not taken.has(argument)).min()
    hers = translation.format.placeholders[choice.position].value
    if hers.is_numbered and hers.argument != number { return none }

    taken.add(number)
    numbers.push(number)
  }

  numbers
}

// Returns the numbers that a line stands for, or none if it isn't an answer.
pub fn Question.numbers_in(self, translation: Message, line: [u8]) -> List<Int>? {
  if line.trim() == "=".bytes { return @lowest_numbers(translation) }

  var numbers = List<Int>()
  for word in line.words() { numbers.push(try Int.of(try word.parse_digits(10))) }
  numbers
}

// Returns the matches with each choice made, or none unless each number is one that's offered.
fn Question.settled_by(self, numbers: [Int]) -> List<Match>? {
  claim result is none or numbers.size == @listed.size

  if numbers.size != @listed.size { return none }

  var settled = @matches.filter(matched => matched.is_certain())
  for index, choice in @listed {
    candidates = @matches[choice.match_index].candidates
    chosen = try candidates.first_where(binding => binding.value == numbers[index])
    settled.push(Match { positions: [choice.position], candidates: [chosen] })
  }

  settled
}

// Whether each listed placeholder has the number that she gave it.
fn Question.is_answered(self, numbered: Message, numbers: [Int]) -> Bool {
  for index, choice in @listed {
    value = numbered.format.placeholders[choice.position].value
    if not value.is_numbered or value.argument != numbers[index] { return false }
  }

  true
}

// Whether these are the numbers of the listed placeholders.
pub spec fn Question.has_numbers(self, numbered: Message, numbers: [Int]) -> Bool {
  numbers.size == @listed.size and every index, choice in @listed {
    numbered.format.placeholders.get(choice.position) is some(found)
      and found.value.is_numbered
      and found.value.argument == numbers[index]
  }
}

// Returns the translation with these numbers, or fails with a Refusal.
pub fn Question.fill(self, original: Original, translation: Message, numbers: [Int]) -> Message {
  claim if succeeds { repairs.is_valid_numbering(original, translation, result) }
  claim if succeeds { @has_numbers(result, numbers) }

  matches = @settled_by(numbers) else fail Refusal.not_offered
  text = repairs.propose(translation, matches) else panic("each choice has been made")

  numbered = repairs.read_proposal(translation, text) catch fault {
    fail Refusal.fails_check(fault)
  }

  if not @is_answered(numbered, numbers) { panic("numbering changed her answer") }
  if review.review(original, numbered).fault is some(fault) { fail Refusal.fails_check(fault) }
  numbered
}

// The numbers that she gave, and the translation as they number it.
pub data Answer { numbers: List<Int>, numbered: Message }

// Returns what her line makes of the translation, or fails with a Refusal.
pub fn Question.answer(self, original: Original, translation: Message, line: [u8]) -> Answer {
  claim if succeeds {
    repairs.is_valid_numbering(original, translation, result.numbered)
  }

  // Each listed placeholder has the number that she gave it.
  claim if succeeds {
    @numbers_in(translation, line) == result.numbers
      and @has_numbers(result.numbered, result.numbers)
  }

  // `=` never changes a number that she wrote after a listed placeholder's %.
  claim if succeeds and line.trim() == "=".bytes {
    every choice in @listed {
      if translation.format.placeholders.get(choice.position) is some(hers)
          and hers.value.is_numbered {
        result.numbered.format.placeholders.get(choice.position) is some(found)
          and found.value.is_numbered
          and found.value.argument == hers.value.argument
      }
    }
  }

  numbers = @numbers_in(translation, line) else fail Refusal.not_offered
  numbered = @fill(original, translation, numbers)
  Answer { numbers, numbered }
}
