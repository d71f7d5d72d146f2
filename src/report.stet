// Checks every entry of a catalog, and writes up what was found.
import printf
import ./catalog { Entry, Translation, quote }
import ./compare { Fault, Original }
import ./explain
import ./messages { Message }
import ./repairs
import ./review

pub type Report {
  file_name: Text,
  is_quiet: Bool,
  findings: Text = "",
  passed: Int = 0,
  passed_with_warnings: Int = 0,
  pub readonly failed: Int = 0,
  untranslated: Int = 0,
  not_printf: Int = 0,
}

fn original_text(entry: Entry) -> Str {
  if entry.plural is some(plural) { plural } else { entry.singular }
}

fn parse_original(entry: Entry) -> Original {
  singular = compare.parse_message(entry.singular)
  plural = entry.plural else return Original.new(singular)
  Original.of_plural(singular, compare.parse_message(plural))
}

fn Report.add_heading(edit self, translation: Translation, severity: Str, text: Str) {
  @findings.add("{@file_name}:{translation.line}: {severity}: {text}\n")
}

fn Report.add_detail(edit self, label: Str, text: Str) {
  @findings.add("  {"{label}:".pad_end(13)}{text}\n")
}

fn Report.add_pair(edit self, entry: Entry, translation: Translation) {
  if entry.context is some(context) { @add_detail("context", quote(context)) }
  @add_detail("original", quote(original_text(entry)))
  @add_detail("translation", quote(translation.text))
}

fn Report.add_fault(edit self, translation: Translation, fault: Fault) {
  @failed += 1
  @add_heading(translation, "error", explain.describe_fault(fault))
}

fn Report.check_messages(
  edit self,
  entry: Entry,
  translation: Translation,
  original: Original,
  translated: Message,
) {
  outcome = review.review(original, translated)
  if outcome.fault is some(fault) {
    @add_fault(translation, fault)
  } else {
    @passed += 1
    if outcome.warnings.is_empty() { return }
    @passed_with_warnings += 1
    if @is_quiet { return }
  }

  for warning in outcome.warnings {
    @add_heading(translation, "warning", explain.describe_warning(warning))
  }

  @add_pair(entry, translation)
  if outcome.has_ambiguity() {
    @add_detail("arguments", quote(original.message.format.with_numbers()))
  }

  if outcome.fault is not none and repairs.suggest(original, translated) is some(repair) {
    @add_detail("repair", quote(repair.text))
  }

  @findings.add("\n")
}

fn Report.check_translation(edit self, entry: Entry, translation: Translation) {
  original = parse_original(entry) catch fault {
    @failed += 1
    @add_heading(translation, "error", "in the original, {explain.describe_fault(fault)}")
    if entry.plural is not none { @add_detail("singular", quote(entry.singular)) }
    @add_pair(entry, translation)
    @add_detail("advice", "tell the programmer, who can mend it or mark it no-c-format")
    @findings.add("\n")
    return
  }

  translated = compare.parse_message(translation.text) catch fault {
    @add_fault(translation, fault)
    @add_pair(entry, translation)
    @findings.add("\n")
    return
  }

  @check_messages(entry, translation, original, translated)
}

pub fn Report.new(file_name: Str, entries: [Entry], is_quiet: Bool) -> Report {
  var report = Report { file_name: printf.replace_control_chars(file_name), is_quiet }
  for entry in entries {
    if entry.is_header() { continue }

    if not entry.is_translated() {
      report.untranslated += 1
    } else if not entry.is_printf() {
      report.not_printf += 1
    } else {
      for translation in entry.translations { report.check_translation(entry, translation) }
    }
  }

  report
}

pub fn Report.text(self) -> Text {
  var summary = "{@passed} passed"
  if @passed_with_warnings > 0 { summary.add(" ({@passed_with_warnings} with warnings)") }
  summary.add(", {@failed} failed")
  if @untranslated > 0 { summary.add(", {@untranslated} untranslated") }
  if @not_printf > 0 { summary.add(", {@not_printf} skipped as not printf formats") }
  "{@findings}{@file_name}: {summary}\n"
}
