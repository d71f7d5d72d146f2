// Decides which entries are checked, whether each of their forms passes, and what could mend it.
// The report puts these verdicts into words, and --fix and --ask act on them.
import ./catalog { Entry, Form }
import ./compare { Fault, Original }
import ./formats
import ./macros
import ./matching
import ./messages { Message }
import ./repairs
import ./review { Review }

// What the checker does with an entry. It leaves the first three kinds alone.
pub type Standing =
  | header
  | untranslated
  | not_printf
  | shared(flag: Text)  // checked but never numbered, since its other language may have no `N$`
  | printf_only         // checked, and numbered where that helps

// The header, an untranslated entry and another language's format are all that's excused. The
// header is the one entry that has no original text at all.
pub spec fn forms_to_check(entry: Entry) -> [Form] {
  is_header = entry.singular == "" and entry.plural is none and entry.context is none
  is_untranslated = every form in entry.forms { form.text == "" }
  if is_header or is_untranslated or not entry.flags.is_printf() { [] } else { entry.forms }
}

pub fn Standing.of(entry: Entry) -> Standing {
  claim forms_to_check(entry) == if result is :shared(_) | :printf_only { entry.forms } else { [] }
  claim result is not :printf_only or not entry.flags.is_shared()

  if entry.is_header() { return :header }
  if not entry.is_translated() { return :untranslated }
  if not entry.flags.is_printf() { return :not_printf }
  if entry.flags.other_format() is some(flag) { :shared(flag) } else { :printf_only }
}

// What numbers can do for a translation.
pub type Remedy =
  | nothing  // It needs none, or they can't mend it.
  | repair(Message)
  | her_choice            // Only she knows which placeholder is which.
  | withheld(flag: Text)  // It would have a repair or a choice, if its entry weren't shared.

fn remedy(standing: Standing, original: Original, translation: Message, outcome: Review) -> Remedy {
  offer: Remedy = if outcome.has_ambiguity() {
    :her_choice
  } else if outcome.fault is not none and repairs.suggest(original, translation) is some(repair) {
    :repair(repair)
  } else {
    return :nothing
  }

  if standing is :shared(flag) { :withheld(flag) } else { offer }
}

// A translation and its original, and what came of comparing them.
pub data Comparison { original: Original, translation: Message, outcome: Review, remedy: Remedy }

// Whether it's this form that was compared, with this entry's original.
pub spec fn Comparison.is_of(self, entry: Entry, form: Form) -> Bool {
  @translation.text == form.text
    and any parse_original(asked) returned read { asked == entry and read == @original }
}

// Whether this repair was suggested for these very messages.
pub spec fn Comparison.was_suggested(self, repair: Message) -> Bool {
  any repairs.suggest(against, about) returned some(made) {
    against == @original and about == @translation and made == repair
  }
}

// Whether any repair passes the check in her wording, and makes no choice that's hers.
pub spec fn Comparison.has_valid_remedy(self) -> Bool {
  sources = @original.message.format.placeholders
  if @remedy is :repair(repair) {
    repairs.is_valid_numbering(@original, @translation, repair)
      and not matching.has_open_choice(sources, @translation.format.placeholders)
  }
}

// A form fails in the first two cases, since it can't be compared with its original.
pub type Verdict = faulty_original(Fault) | faulty_form(Fault) | compared(Comparison)

fn parse_original(entry: Entry) -> Original {
  claim fails
    == (compare.parse_message failed _ or Original.new failed _ or Original.of_plural failed _)
  claim if succeeds {
    result.is_plural == (entry.plural is not none)
      and formats.parse(entry.plural else entry.singular) returns format
      and format == result.message.format
  }

  singular = compare.parse_message(entry.singular)
  plural = entry.plural else return Original.new(singular)
  Original.of_plural(singular, compare.parse_message(plural))
}

// An entry is only checked if it has a filled form, so an empty one is a gap in a plural. The
// program would print no text for it, or if it's the first, msgfmt would drop the whole entry.
fn check_filled(form: Form) {
  claim fails == (form.text == "")

  if form.text.is_empty() { fail Fault.empty_form }
}

fn parse_form(entry: Entry, form: Form) -> Message {
  claim if succeeds { result.text == form.text }

  check_filled(form)
  translation = compare.parse_message(form.text)
  macros.check(entry, translation.format)
  translation
}

// Whether the form reads only arguments that its original takes, each as the original's type.
// It starts from the entry's own texts, so it also holds the code to comparing the right ones.
spec fn has_right_types(entry: Entry, form: Form) -> Bool {
  formats.parse(entry.plural else entry.singular) returns original
    and formats.parse(form.text) returns translation
    and every read in translation.all_reads() {
      (any source in original.all_reads() { source.argument == read.argument })
        and every source in original.all_reads() {
          source.argument != read.argument or source.kind == read.kind
        }
    }
}

// Whether the form reads every argument of its original, but for one that a plural may leave out.
spec fn keeps_arguments(entry: Entry, form: Form) -> Bool {
  formats.parse(entry.plural else entry.singular) returns original
    and formats.parse(form.text) returns translation
    and every source in original.all_reads() {
      (any read in translation.all_reads() { read.argument == source.argument })
        or (entry.plural is not none and compare.may_leave_out(original, source.argument))
    }
}

// Whether the form has some text, and has neither garbled an argument nor lost one.
pub spec fn is_intact(entry: Entry, form: Form) -> Bool {
  form.text != "" and has_right_types(entry, form) and keeps_arguments(entry, form)
}

pub spec fn all_are_intact(entries: [Entry]) -> Bool {
  every entry in entries {
    every form in forms_to_check(entry) { is_intact(entry, form) }
  }
}

// Whether no message was refused, and no review found a fault.
pub spec fn found_no_fault() -> Bool {
  parse_original never failed
    and check_filled never failed
    and compare.parse_message never failed
    and macros.check never failed
    and every review.review(_, _) returned outcome { outcome.fault is none }
}

pub fn judge(entry: Entry, standing: Standing, form: Form) -> Verdict {
  // It passes just when both messages were accepted, and their review found no fault.
  spec passes = result is :compared(pair) and pair.outcome.fault is none
  claim passes == found_no_fault()

  // The harm, apart from the review: a form that passes has garbled nothing and lost nothing.
  claim if passes { is_intact(entry, form) }

  claim if result is :compared(pair) {
    pair.is_of(entry, form) and pair.outcome == review.review(pair.original, pair.translation)
  }

  claim if result is :compared(pair) { pair.has_valid_remedy() }

  // A repair is the one that was suggested for this pair, and a shared entry is never offered one.
  claim if result is :compared(pair) and pair.remedy is :repair(repair) {
    pair.was_suggested(repair) and standing is not :shared(_)
  }

  original = parse_original(entry) catch fault { return :faulty_original(fault) }
  translation = parse_form(entry, form) catch fault { return :faulty_form(fault) }
  outcome = review.review(original, translation)
  offered = remedy(standing, original, translation, outcome)
  :compared(Comparison { original, translation, outcome, remedy: offered })
}
