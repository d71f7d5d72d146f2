// Checks every entry of a catalog, and writes up what was found.
import printf
import ./catalog { Entry, Form }
import ./compare { Fault, Original }
import ./explain
import ./formats
import ./macros
import ./messages { Message }
import ./repairs
import ./review
import ./strings { quote }

pub type Report {
  file_name: Text,
  is_quiet: Bool,
  findings: Text = "",
  passed: Int = 0,
  passed_with_warnings: Int = 0,
  pub readonly failed: Int = 0,
  untranslated: Int = 0,
  not_printf: Int = 0,
}

// The header, an untranslated entry and another language's format are all that's excused. The
// header is the one entry that has no original text at all.
pub spec fn forms_to_check(entry: Entry) -> [Form] {
  is_header = entry.singular == "" and entry.plural is none and entry.context is none
  is_untranslated = every form in entry.forms { form.text == "" }
  if is_header or is_untranslated or not entry.flags.is_printf() { [] } else { entry.forms }
}

// Whether the form reads only arguments that its original takes, each as the original's type.
// It starts from the entry's own texts, so it also holds the code to comparing the right ones.
spec fn has_right_types(entry: Entry, form: Form) -> Bool {
  formats.parse(entry.plural else entry.singular) returns original
    and formats.parse(form.text) returns translation
    and every read in translation.all_reads() {
      (any source in original.all_reads() { source.argument == read.argument })
        and every source in original.all_reads() {
          source.argument != read.argument or source.kind == read.kind
        }
    }
}

// Whether the form reads every argument of its original, but for one that a plural may leave out.
spec fn keeps_arguments(entry: Entry, form: Form) -> Bool {
  formats.parse(entry.plural else entry.singular) returns original
    and formats.parse(form.text) returns translation
    and every source in original.all_reads() {
      (any read in translation.all_reads() { read.argument == source.argument })
        or (entry.plural is not none and compare.may_leave_out(original, source.argument))
    }
}

// Whether the form has some text, and has neither garbled an argument nor lost one.
spec fn is_intact(entry: Entry, form: Form) -> Bool {
  form.text != "" and has_right_types(entry, form) and keeps_arguments(entry, form)
}

spec fn count_broken(entry: Entry) -> Int {
  forms_to_check(entry).count(form => not is_intact(entry, form))
}

pub spec fn all_are_intact(entries: [Entry]) -> Bool {
  every entry in entries {
    every form in forms_to_check(entry) { is_intact(entry, form) }
  }
}

// Whether no message was refused, and no review found a fault.
spec fn found_no_fault() -> Bool {
  parse_original never failed
    and check_filled never failed
    and compare.parse_message never failed
    and macros.check never failed
    and every review.review(_, _) returned outcome { outcome.fault is none }
}

fn original_text(entry: Entry) -> Str {
  if entry.plural is some(plural) { plural } else { entry.singular }
}

pub fn parse_original(entry: Entry) -> Original {
  claim fails
    == (compare.parse_message failed _ or Original.new failed _ or Original.of_plural failed _)
  claim if succeeds {
    result.is_plural == (entry.plural is not none)
      and formats.parse(entry.plural else entry.singular) returns format
      and format == result.message.format
  }

  singular = compare.parse_message(entry.singular)
  plural = entry.plural else return Original.new(singular)
  Original.of_plural(singular, compare.parse_message(plural))
}

// An entry is only checked if it has a filled form, so an empty one is a gap in a plural. The
// program would print no text for it, or if it's the first, msgfmt would drop the whole entry.
fn check_filled(form: Form) {
  claim fails == (form.text == "")

  if form.text.is_empty() { fail Fault.empty_form }
}

pub fn parse_form(entry: Entry, form: Form) -> Message {
  claim if succeeds { result.text == form.text }

  check_filled(form)
  translation = compare.parse_message(form.text)
  macros.check(entry, translation.format)
  translation
}

fn Report.add_heading(edit self, form: Form, severity: Str, text: Str) {
  @findings.add("{@file_name}:{form.line}: {severity}: {text}\n")
}

fn Report.add_detail(edit self, label: Str, text: Str) {
  @findings.add(explain.detail(label, text))
}

fn Report.add_pair(edit self, entry: Entry, form: Form) {
  if entry.context is some(context) { @add_detail("context", quote(context)) }
  @add_detail("original", quote(original_text(entry)))
  @add_detail("translation", quote(form.text))
}

fn Report.add_fault(edit self, form: Form, fault: Fault) {
  @failed += 1
  @add_heading(form, "error", explain.describe_fault(fault))
}

fn Report.check_messages(
  edit self,
  entry: Entry,
  form: Form,
  original: Original,
  translation: Message,
) {
  spec passes = review.review(original, translation).fault is none
  claim @passed == old @passed + Int(passes) and @failed == old @failed + Int(not passes)

  // What's shown as a repair is the text of one that was suggested for this pair.
  claim before Report.add_detail(_, label, text) {
    label != "repair" or any repairs.suggest(source, written) returned some(repair) {
      source == original and written == translation and text == quote(repair.text)
    }
  }

  outcome = review.review(original, translation)
  if outcome.fault is some(fault) {
    @add_fault(form, fault)
  } else {
    @passed += 1
    if outcome.warnings.is_empty() { return }
    @passed_with_warnings += 1
    if @is_quiet { return }
  }

  for warning in outcome.warnings {
    @add_heading(form, "warning", explain.describe_warning(warning))
  }

  var suggested = if outcome.fault is none { none } else { repairs.suggest(original, translation) }
  if entry.flags.other_format() is some(flag)
      and (suggested is not none or outcome.has_ambiguity()) {
    @add_heading(form, "warning", explain.describe_sharing(flag))
    suggested = none
  }

  // She may hand a repair in without checking again, so it comes with its own warnings.
  if suggested is some(repair) {
    for warning in review.review(original, repair).warnings {
      @add_heading(form, "warning", "in the repair, {explain.describe_warning(warning)}")
    }
  }

  @add_pair(entry, form)
  if outcome.has_ambiguity() {
    @add_detail("arguments", quote(original.message.format.with_numbers()))
  }

  if suggested is some(repair) { @add_detail("repair", quote(repair.text)) }

  @findings.add("\n")
}

fn Report.check_form(edit self, entry: Entry, form: Form) {
  // It's counted once, as passed or as failed.
  claim @passed >= old @passed and @failed >= old @failed
  claim @passed + @failed == old @passed + old @failed + 1

  // It passes just when both messages were accepted, and their review found no fault.
  claim (@failed == old @failed) == found_no_fault()
  claim if @failed == old @failed {
    any parse_original(asked) returned original {
      asked == entry and any compare.parse_message(text) returned translation {
        text == form.text and review.review(original, translation).fault is none
      }
    }
  }

  claim @failed > old @failed or is_intact(entry, form)

  // A shared entry is never offered a repair.
  claim before Report.add_detail(_, label, _) { label != "repair" or not entry.flags.is_shared() }

  original = parse_original(entry) catch fault {
    @failed += 1
    @add_heading(form, "error", "in the original, {explain.describe_fault(fault)}")
    if entry.plural is not none { @add_detail("singular", quote(entry.singular)) }
    @add_pair(entry, form)
    @add_detail("advice", "tell the programmer, who can mend it or mark it no-c-format")
    @findings.add("\n")
    return
  }

  translation = parse_form(entry, form) catch fault {
    @add_fault(form, fault)
    @add_pair(entry, form)
    @findings.add("\n")
    return
  }

  @check_messages(entry, form, original, translation)
}

fn Report.check_entry(edit self, entry: Entry) {
  claim @passed + @failed == old @passed + old @failed + forms_to_check(entry).size
  claim @failed >= old @failed + count_broken(entry)
  claim (@failed == old @failed) == found_no_fault()

  if entry.is_header() { return }

  if not entry.is_translated() {
    @untranslated += 1
  } else if not entry.flags.is_printf() {
    @not_printf += 1
  } else {
    spec failed_before = @failed
    for index, form in entry.forms {
      invariant @failed
        >= failed_before + entry.forms[..index].count(form => not is_intact(entry, form))

      @check_form(entry, form)
    }
  }
}

pub fn Report.new(file_name: Str, entries: [Entry], is_quiet: Bool) -> Report {
  // Every form of every entry is counted once, and as a failure if it isn't intact.
  claim result.passed + result.failed == entries.sum(entry => forms_to_check(entry).size)
  claim result.failed >= entries.sum(entry => count_broken(entry))
  claim result.failed >= 0
  claim result.failed > 0 or all_are_intact(entries)

  // There's a failure just when a message was refused, or a review found a fault.
  claim (result.failed == 0) == found_no_fault()

  var report = Report { file_name: printf.replace_control_chars(file_name), is_quiet }
  for index, entry in entries {
    invariant report.failed >= entries[..index].sum(done => count_broken(done))

    report.check_entry(entry)
  }

  report
}

pub fn Report.text(self) -> Text {
  var summary = "{@passed} passed"
  if @passed_with_warnings > 0 { summary.add(" ({@passed_with_warnings} with warnings)") }
  summary.add(", {@failed} failed")
  if @untranslated > 0 { summary.add(", {@untranslated} untranslated") }
  if @not_printf > 0 { summary.add(", {@not_printf} skipped as not printf formats") }
  "{@findings}{@file_name}: {summary}\n"
}
