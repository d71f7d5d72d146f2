// Puts each finding into a translator's words.
import printf
import ./choices { Refusal }
import ./compare { Fault }
import ./formats { Malformed }
import ./messages { Unreadable, max_arguments }
import ./review { Warning }
import ./strings { quote }

const percent_hint = "write %% for a percent sign"

fn describe_malformed(malformed: Malformed) -> Text {
  written = quote(malformed.written)
  match malformed.mistake {
    :unfinished => "it ends in the middle of the placeholder {written}; {percent_hint}"
    :unknown => "{written} isn't a placeholder; {percent_hint}"
    :writes_memory => "{written} would write to the program's memory; {percent_hint}"
    :number_out_of_range => "{written} has a number that printf can't use"
  }
}

fn describe_unreadable(reason: Unreadable) -> Text {
  match reason {
    :zero_byte => "it has a zero byte, which would cut it short"
    :malformed(malformed) => describe_malformed(malformed)
    :too_many_arguments(count) => "it takes {count} arguments, and printf allows {max_arguments}"
    :counts_differ(reported, scanned) => {
      "the C library counts {reported.with_noun("argument")}, but the checker finds {scanned}"
    }
    :types_differ(argument, reported, scanned) => {
      "the C library takes argument {argument} for {reported.description}, "
        + "but it's written as {scanned.description}"
    }
  }
}

pub fn describe_fault(fault: Fault) -> Text {
  match fault {
    :empty_form => "this plural form is empty, though another is filled in"
    :unreadable(reason) => describe_unreadable(reason)
    :misplaced_number => "it has a number in the wrong place; write it after the %, as in %2$s"
    :mixed_numbering => "it has numbers on only some of its placeholders"
    :two_types(read, other) => {
      "it reads argument {read.argument} as both {other.description} and {read.kind.description}"
    }
    :stray_percent(written) =>
      "printf would take {quote(written)} for a placeholder; {percent_hint}"
    :extra_argument(read, passed) => {
      "it reads argument {read.argument}, but the program passes {passed.with_noun("argument")}"
    }
    :wrong_type(read, passed) => {
      "it reads argument {read.argument} as {read.kind.description}, "
        + "but the program passes {passed.description}"
    }
    :left_out(argument) => "it leaves out argument {argument}"
    :wrong_stars(written) => {
      "{quote(written)} doesn't use its arguments for width, precision and value as the original does"
    }
    :swapped(written, argument) => {
      "{quote(written)} gets argument {argument}, but the original writes another argument that way"
    }
    :error_texts(translated, original) => {
      "it has %m, the system's error text, {translated.with_noun("time")}, "
        + "and the original has it {original.with_noun("time")}"
    }
    :macro_without_flag(macro) => {
      "gettext won't expand {quote(macro)} unless the entry's last line of flags says c-format"
    }
    :macro_with_binary(macro, binary) => {
      "gettext may not expand {quote(macro)} in a message that also has {quote(binary)}"
    }
  }
}

// Joins items as in "a, b and c".
fn list_of(items: [Text], conjunction: Str) -> Text {
  if items.size < 2 { return items.join("") }
  "{items[..items.size - 1].join(", ")} {conjunction} {items[items.size - 1]}"
}

fn list_placeholders(written: [Text]) -> Text { list_of(written.map(text => quote(text)), "and") }

pub fn describe_warning(warning: Warning) -> Text {
  match warning {
    :ambiguous(written, arguments) => {
      placeholders = list_placeholders(written)
      choices = list_of(arguments.map(argument => "{argument}$"), "or")
      stars = if written.any(text => text.has('*')) {
        ", and its own number after each *"
      } else {
        ""
      }

      "nothing shows which argument goes with {placeholders}; "
        + "choose by writing {choices} after the %{stars}"
    }
    :count_left_out(argument) => {
      "it leaves out argument {argument}, which is right only if this form is for just one number"
    }
    :reads_further(written, limit) => {
      "{quote(written)} reads past the original's limit of {limit}, "
        + "which is safe only if the program's string has an end marker"
    }
  }
}

pub fn describe_sharing(flag: Str) -> Text {
  "the entry is also {printf.replace_control_chars(flag)}, which numbers could break"
}

pub fn describe_question(written: [Text]) -> Text {
  "which arguments go with {list_placeholders(written)}?"
}

pub fn describe_refusal(refusal: Refusal) -> Text {
  match refusal {
    :not_offered => "give each placeholder one of its arguments"
    :fails_check(fault) => describe_fault(fault)
  }
}

// Returns one of the lines below a heading.
pub fn detail(label: Str, text: Str) -> Text { "  {"{label}:".pad_end(13)}{text}\n" }
