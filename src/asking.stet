// Puts a question to the translator, and reads her reply. At a terminal she can try again after a
// refusal. Anywhere else, each question takes just one line.
import io
import system
import ./catalog { Entry }
import ./choices { Answer, Question, Refusal }
import ./compare { Original }
import ./explain
import ./messages { Message }
import ./repairs
import ./strings { quote }

pub type Reply = answered(Answer) | skipped | ended

fn question_text(
  place: Str,
  entry: Entry,
  original: Original,
  translation: Message,
  question: Question,
) -> Text {
  var text = "{place}: {explain.describe_question(question.written(translation))}\n"
  if entry.context is some(context) { text.add(explain.detail("context", quote(context))) }
  text.add(explain.detail("arguments", quote(original.message.format.with_numbers())))
  text + explain.detail("translation", quote(translation.text))
}

// Returns none at the end of the input. Her earlier answers are worth saving even if it broke.
fn read_line() -> List<u8>? {
  io.read_stdin_line(system.no_limit) catch e {
    Log.line("placeholders: {system.unquoted_line(e.unquoted())}; no more is asked")
    none
  }
}

fn read_reply(original: Original, translation: Message, question: Question) -> Reply {
  loop {
    invariant io.read_stdin_line never called or Terminal.is_terminal(of: :input) returned true

    line = read_line() else return :ended
    if line.trim().is_empty() { return :skipped }

    answer = question.answer(original, translation, line) catch Refusal(refusal) {
      io.write_stdout(explain.detail("refused", explain.describe_refusal(refusal)))
      if Terminal.is_terminal(:input) { continue }
      return :skipped  // The next line was written for the next question.
    }

    return :answered(answer)
  }
}

// `place` is the file's name and the line. Nothing is buffered, so she sees what she's answering.
pub fn ask(
  place: Str,
  entry: Entry,
  original: Original,
  translation: Message,
  question: Question,
) -> Reply {
  claim before io.read_stdin_line(_) {
    any question_text(_, _, _, _, _) returned text { io.write_stdout(text) returned _ }
  }

  // Unless she's at a terminal, each question takes just one line, so the two stay in step.
  claim if succeeds {
    io.read_stdin_line.calls.size == 1 or Terminal.is_terminal(of: :input) returned true
  }

  // The answer is what a line that she typed makes of this translation.
  claim if succeeds and result is :answered(answer) {
    any Question.answer(asked, source, written, line) returned made {
      asked == question
        and source == original
        and written == translation
        and made == answer
        and any io.read_stdin_line(_) returned some(typed) { typed == line }
    }
  }

  claim if succeeds and result is :answered(answer) {
    repairs.is_valid_numbering(original, translation, answer.numbered)
  }

  io.write_stdout(question_text(place, entry, original, translation, question))
  reply = read_reply(original, translation, question)
  io.write_stdout("\n")
  reply
}
