// Decides whether a translation is safe to print with the arguments of its original.
import ./formats { Format, Placeholder, Read }
import ./kinds { Kind }
import ./messages { Message, Unreadable }

pub type Fault =
  | empty_form
  | unreadable(Unreadable)
  | misplaced_number
  | mixed_numbering
  | two_types(read: Read, other: Kind)
  | stray_percent(written: Text)
  | extra_argument(read: Read, passed: Size)
  | wrong_type(read: Read, passed: Kind)
  | left_out(argument: Int)
  | wrong_stars(written: Text)
  | swapped(written: Text, argument: Int)
  | error_texts(translated: Int, original: Int)
  | macro_without_flag(macro: Text)
  | macro_with_binary(macro: Text, binary: Text)

// An original message that says, with no gap or conflict, what the program passes.
pub type Original {
  pub readonly message: Message,
  pub readonly passed: List<Kind>,
  pub readonly is_plural: Bool,
}
  claim @passed.size == @message.count
  claim every read in @message.reads { @passed[read.argument - 1] == read.kind }
  claim every argument in 1..=@passed.size { reads_argument(@message, argument) }
  claim not is_mixed(@message)

spec fn reads_argument(message: Message, argument: Int) -> Bool {
  any read in message.reads { read.argument == argument }
}

// Whether the original takes this argument, and only ever as this type.
pub spec fn is_passed(original: Original, read: Read) -> Bool {
  reads_argument(original.message, read.argument) and every source in original.message.reads {
    if source.argument == read.argument { source.kind == read.kind }
  }
}

// Whether some of its reads have numbers and others don't.
spec fn is_mixed(message: Message) -> Bool {
  any a in message.reads {
    any b in message.reads { a.is_numbered != b.is_numbered }
  }
}

// Whether it prints its value as an integer, with any length or by a macro.
spec fn prints_integer(source: Placeholder) -> Bool {
  source.conversion.letter is 'd' | 'i' | 'o' | 'u' | 'x' | 'X' | 'b' | 'B'
}

// Whether a form may leave out this argument of its plural. It has to be the last, and to be
// printed as an integer, unless no argument is.
pub spec fn may_leave_out(plural: Format, argument: Int) -> Bool {
  (every read in plural.all_reads() { read.argument <= argument })
    and ((any source in plural.placeholders {
      prints_integer(source) and source.value.argument == argument
    }) or every source in plural.placeholders { not prints_integer(source) })
}

// Whether the original takes this argument, and the translation may not do without it.
spec fn is_needed(original: Original, argument: Int) -> Bool {
  reads_argument(original.message, argument)
    and not (original.is_plural and may_leave_out(original.message.format, argument))
}

// Whether the original has a placeholder with the same value, width and precision arguments.
spec fn has_binding(original: Original, found: Placeholder) -> Bool {
  any source in original.message.format.placeholders { source.binding() == found.binding() }
}

// Whether anything that printf replaces has the space flag, even if it reads no argument.
spec fn has_space_flag(message: Message) -> Bool {
  (any placeholder in message.format.placeholders { placeholder.flags.has(' ') })
    or any written in message.format.error_texts { written.has(' ') }
}

// printf would print the `$2` of `%s$2`. If the original has a $ of its own, it may be a price.
pub fn misplaces_number(original: Original, translation: Message) -> Bool {
  translation.format.has_number_in_wording() and not original.message.format.has_dollar_in_wording()
}

// All that the comparison asks of a translation.
pub spec fn is_safe(original: Original, translation: Message) -> Bool {
  not misplaces_number(original, translation)
    and not is_mixed(translation)
    and (every read in translation.reads { is_passed(original, read) })
    and (every source in original.message.reads {
      reads_argument(translation, source.argument) or not is_needed(original, source.argument)
    })
    and (every found in translation.format.placeholders { has_binding(original, found) })
    and (has_space_flag(original.message) or not has_space_flag(translation))
    and translation.format.error_texts.size == original.message.format.error_texts.size
}

// Whether the translation really has this fault.
spec fn has_fault(original: Original, translation: Message, fault: Fault) -> Bool {
  placeholders = translation.format.placeholders
  match fault {
    :misplaced_number => misplaces_number(original, translation)
    :mixed_numbering => is_mixed(translation)
    :stray_percent(written) => not has_space_flag(original.message)
      and ((any found in placeholders { found.written == written and found.flags.has(' ') })
        or (translation.format.error_texts.has(written) and written.has(' ')))
    :extra_argument(read, passed) =>
      translation.reads.has(read) and read.argument > passed and passed == original.message.count
    :wrong_type(read, passed) => translation.reads.has(read)
      and read.kind != passed
      and any source in original.message.reads {
        source.argument == read.argument and source.kind == passed
      }
    :left_out(argument) =>
      is_needed(original, argument) and not reads_argument(translation, argument)
    :wrong_stars(written) => any found in placeholders {
      found.written == written and not has_binding(original, found)
    }
    :error_texts(translated, wanted) => translated != wanted
      and translated == translation.format.error_texts.size
      and wanted == original.message.format.error_texts.size
    :empty_form | :unreadable(_) | :two_types(_, _) | :swapped(_, _) => false
    :macro_without_flag(_) | :macro_with_binary(_, _) => false
  }
}

pub fn parse_message(text: Str) -> Message {
  claim fails == (Message.parse(text) failed _)

  Message.parse(text) catch reason { fail Fault.unreadable(reason) }
}

// POSIX leaves a format undefined if only some of its placeholders have numbers.
fn mixes_numbering(message: Message) -> Bool {
  message.reads.any(read => read.is_numbered) and message.reads.any(read => not read.is_numbered)
}

// Returns the first of `count` arguments that the message doesn't read. printf can't step over an
// argument whose type it doesn't know, and a hardened build aborts if it has to.
fn first_left_out(message: Message, count: Size) -> Int? {
  claim (result is none) == every argument in 1..=count { reads_argument(message, argument) }

  for index in 0..count {
    if not message.reads.any(read => read.argument == index + 1) { return index + 1 }
  }

  none
}

// Whether the two messages never read one argument as two types.
pub spec fn agree_on_types(first: Message, second: Message) -> Bool {
  every a in first.reads {
    every b in second.reads { a.argument != b.argument or a.kind == b.kind }
  }
}

// Whether the message says what the program passes, with no gap or conflict.
pub spec fn can_be_original(message: Message) -> Bool {
  not is_mixed(message)
    and agree_on_types(message, message)
    and every argument in 1..=message.count { reads_argument(message, argument) }
}

pub fn Original.new(take message: Message, is_plural: Bool = false) -> Original {
  claim succeeds == can_be_original(old message)
  claim if succeeds {
    result.message == old message and result.is_plural == is_plural
  }

  if mixes_numbering(message) { fail Fault.mixed_numbering }
  if first_left_out(message, message.count) is some(argument) { fail Fault.left_out(argument) }

  passed = List.filled_by(message.count, index => {
    first = message.reads.first_where(read => read.argument == index + 1) else panic("no gaps")
    first.kind
  })

  for read in message.reads {
    other = passed[read.argument - 1]
    if other != read.kind { fail Fault.two_types(read, other) }
  }

  Original { message, passed, is_plural }
}

// Every form is printed with the same arguments, and the plural shows them all. If the singular
// takes one for another type, there's no telling which the program passes.
pub fn Original.of_plural(singular: Message, take plural: Message) -> Original {
  claim succeeds == (can_be_original(old plural) and agree_on_types(singular, old plural))
  claim if succeeds { result.message == old plural and result.is_plural }

  original = Original.new(plural, is_plural: true)
  for read in singular.reads {
    if original.passed.get(read.argument - 1) is some(other) and other != read.kind {
      fail Fault.two_types(read, other)
    }
  }

  original
}

// A plural form may do without its count, as "eine Datei" does. That's only safe for the last
// argument, which printf then never has to step over. Nothing says which argument is the count, so
// it's taken to be an integer, if the plural prints any. Some programs pass theirs as a string.
fn Original.required(self) -> Size {
  claim result
    == @passed.size
      - Int(@is_plural and @passed.size > 0 and may_leave_out(@message.format, @passed.size))

  if not @is_plural or @passed.is_empty() { return @passed.size }

  integers = @message.format.placeholders.filter(source => source.conversion.is_integer())
  may_be_count =
    integers.is_empty() or integers.any(source => source.value.argument == @passed.size)
  if may_be_count { @passed.size - 1 } else { @passed.size }
}

// Returns the first placeholder or %m that has the space flag, as it's written.
fn first_spaced(message: Message) -> Text? {
  claim (result is not none) == has_space_flag(message)

  if message.format.placeholders.first_where(found => found.flags.has(' ')) is some(spaced) {
    return spaced.written
  }

  try message.format.error_texts.first_where(written => written.has(' '))
}

// In "50% der Dateien", printf finds the placeholder `% d`. If the original has no use for the
// space flag, it's taken for a percent sign, even where its type happens to fit.
fn Original.stray_percent(self, translation: Message) -> Fault? {
  claim if result is some(fault) { has_fault(self, translation, fault) }
  claim (result is none) == (has_space_flag(@message) or not has_space_flag(translation))

  if first_spaced(@message) is not none { return none }

  :stray_percent(try first_spaced(translation))
}

fn Original.type_fault(self, translation: Message) -> Fault? {
  claim if result is some(fault) { has_fault(self, translation, fault) }
  claim (result is none) == every read in translation.reads { is_passed(self, read) }

  for read in translation.reads {
    passed = @passed.get(read.argument - 1) else return :extra_argument(read, @passed.size)
    if passed != read.kind { return :wrong_type(read, passed) }
  }

  none
}

// `%d %s` has the types of `%.*s`, but would read past the end of a string that has no terminator.
fn Original.star_fault(self, translation: Message) -> Fault? {
  claim if result is some(fault) { has_fault(self, translation, fault) }
  claim (result is none)
    == every found in translation.format.placeholders { has_binding(self, found) }

  bindings = Set.of(@message.format.placeholders.map(source => source.binding()))
  wrong =
    try translation.format.placeholders.first_where(found => not bindings.has(found.binding()))
  :wrong_stars(wrong.written)
}

// Returns the first thing that would crash or garble the translation, or none if it's safe.
pub fn Original.fault(self, translation: Message) -> Fault? {
  // It finds no fault in a safe translation, and names only a fault that's really there.
  claim (result is none) == is_safe(self, translation)
  claim if result is some(fault) { has_fault(self, translation, fault) }

  // The other claims state the harms apart from `is_safe`, so that a slip in it would show. A
  // translation with no fault reads only arguments that the program passes, each as its own type.
  claim if result is none {
    every read in translation.reads { is_passed(self, read) }
  }

  // It loses none of them, but for a plural's last, if that may be its count.
  claim if result is none {
    every source in @message.reads {
      reads_argument(translation, source.argument)
        or (@is_plural
          and source.argument == @message.count
          and may_leave_out(@message.format, source.argument))
    }
  }

  // printf never has to guess: the numbers have no gap, and are on every read or on none.
  claim if result is none {
    every argument in 1..=translation.count { reads_argument(translation, argument) }
  }

  claim if result is none {
    every a in translation.reads {
      every b in translation.reads { a.is_numbered == b.is_numbered }
    }
  }

  if misplaces_number(self, translation) { return :misplaced_number }
  if @stray_percent(translation) is some(fault) { return fault }
  if mixes_numbering(translation) { return :mixed_numbering }
  if @type_fault(translation) is some(fault) { return fault }
  if first_left_out(translation, @required()) is some(argument) { return :left_out(argument) }
  if @star_fault(translation) is some(fault) { return fault }

  translated = translation.format.error_texts.size
  original = @message.format.error_texts.size
  if translated != original { :error_texts(translated, original) } else { none }
}

// A copy of the original has no fault. review.a_copy_passes covers this, but its proof needs it.
pub proof fn a_copy_is_safe(original: Original) { claim original.fault(original.message) is none }

// The harm, without the rule for counts: if the original has a number, as "%d files in %s" does,
// then no translation that passes has lost a name.
pub proof fn no_name_is_lost(
  original: Original,
  translation: Message,
  number: Placeholder,
  name: Placeholder,
) {
  spec sources = original.message.format.placeholders

  require sources.has(number), number.conversion.letter is 'd' | 'u'
  require sources.has(name), name.value.kind is :string | :wide_string

  claim if original.fault(translation) is none { reads_argument(translation, name.value.argument) }
}
