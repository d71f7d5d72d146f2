// Counts the verdicts on a catalog's translations, and writes up what was found.
import printf
import ./catalog { Entry, Form }
import ./compare
import ./explain
import ./review
import ./strings { quote }
import ./verdicts {
  Comparison, Standing, all_are_intact, forms_to_check, found_no_fault, is_intact,
}

pub type Report {
  file_name: Text,
  is_quiet: Bool,
  findings: Text = "",
  passed: Int = 0,
  passed_with_warnings: Int = 0,
  pub readonly failed: Int = 0,
  untranslated: Int = 0,
  not_printf: Int = 0,
}

spec fn count_broken(entry: Entry) -> Int {
  forms_to_check(entry).count(form => not is_intact(entry, form))
}

fn original_text(entry: Entry) -> Str {
  if entry.plural is some(plural) { plural } else { entry.singular }
}

fn Report.add_heading(edit self, form: Form, severity: Str, text: Str) {
  @findings.add("{@file_name}:{form.line}: {severity}: {text}\n")
}

fn Report.add_detail(edit self, label: Str, text: Str) {
  @findings.add(explain.detail(label, text))
}

fn Report.add_pair(edit self, entry: Entry, form: Form) {
  if entry.context is some(context) { @add_detail("context", quote(context)) }
  @add_detail("original", quote(original_text(entry)))
  @add_detail("translation", quote(form.text))
}

fn Report.add_failure(edit self, form: Form, error: Str) {
  @failed += 1
  @add_heading(form, "error", error)
}

fn Report.add_comparison(edit self, entry: Entry, form: Form, comparison: Comparison) {
  spec passes = comparison.outcome.fault is none
  claim @passed == old @passed + Int(passes) and @failed == old @failed + Int(not passes)

  // What's shown as a repair is the text of this comparison's.
  claim before Report.add_detail(_, label, text) {
    label != "repair" or (comparison.remedy is :repair(repair) and text == quote(repair.text))
  }

  Comparison { original, outcome, remedy, .. } = comparison
  if outcome.fault is some(fault) {
    @add_failure(form, explain.describe_fault(fault))
  } else {
    @passed += 1
    if outcome.warnings.is_empty() { return }
    @passed_with_warnings += 1
    if @is_quiet { return }
  }

  for warning in outcome.warnings {
    @add_heading(form, "warning", explain.describe_warning(warning))
  }

  if remedy is :withheld(flag) {
    @add_heading(form, "warning", explain.describe_sharing(flag))
  }

  // She may hand a repair in without checking again, so it comes with its own warnings.
  if remedy is :repair(repair) {
    for warning in review.review(original, repair).warnings {
      @add_heading(form, "warning", "in the repair, {explain.describe_warning(warning)}")
    }
  }

  @add_pair(entry, form)
  if outcome.has_ambiguity() {
    @add_detail("arguments", quote(original.message.format.with_numbers()))
  }

  if remedy is :repair(repair) { @add_detail("repair", quote(repair.text)) }

  @findings.add("\n")
}

fn Report.check_form(edit self, entry: Entry, standing: Standing, form: Form) {
  // It's counted once, as passed or as failed.
  claim @passed >= old @passed and @failed >= old @failed
  claim @passed + @failed == old @passed + old @failed + 1

  // It passes just when both messages were accepted, and their review found no fault.
  claim (@failed == old @failed) == found_no_fault()
  claim if @failed == old @failed {
    any verdicts.parse_original(asked) returned original {
      asked == entry and any compare.parse_message(text) returned translation {
        text == form.text and review.review(original, translation).fault is none
      }
    }
  }

  // The harm, apart from the review: a form that's broken is counted as a failure.
  claim @failed > old @failed or is_intact(entry, form)

  // What's shown as a repair was suggested for this form, and its entry isn't shared.
  claim before Report.add_detail(_, label, text) {
    label != "repair" or any verdicts.judge(_, _, _) returned :compared(pair) {
      pair.is_of(entry, form)
        and pair.remedy is :repair(repair)
        and pair.was_suggested(repair)
        and text == quote(repair.text)
        and standing is not :shared(_)
    }
  }

  match verdicts.judge(entry, standing, form) {
    :faulty_original(fault) => {
      @add_failure(form, "in the original, {explain.describe_fault(fault)}")
      if entry.plural is not none { @add_detail("singular", quote(entry.singular)) }
      @add_pair(entry, form)
      @add_detail("advice", "tell the programmer, who can mend it or mark it no-c-format")
      @findings.add("\n")
    }
    :faulty_form(fault) => {
      @add_failure(form, explain.describe_fault(fault))
      @add_pair(entry, form)
      @findings.add("\n")
    }
    :compared(comparison) => @add_comparison(entry, form, comparison)
  }
}

fn Report.check_entry(edit self, entry: Entry) {
  claim @passed + @failed == old @passed + old @failed + forms_to_check(entry).size
  claim @failed >= old @failed + count_broken(entry)
  claim (@failed == old @failed) == found_no_fault()

  // A shared entry is never offered a repair.
  claim before Report.add_detail(_, label, _) { label != "repair" or not entry.flags.is_shared() }

  standing = Standing.of(entry)
  match standing {
    :header => {}
    :untranslated => @untranslated += 1
    :not_printf => @not_printf += 1
    :shared(_) | :printf_only => {
      spec failed_before = @failed
      for index, form in entry.forms {
        invariant @failed
          >= failed_before + entry.forms[..index].count(done => not is_intact(entry, done))

        @check_form(entry, standing, form)
      }
    }
  }
}

pub fn Report.new(file_name: Str, entries: [Entry], is_quiet: Bool) -> Report {
  // Every form of every entry is counted once, and as a failure if it isn't intact.
  claim result.passed + result.failed == entries.sum(entry => forms_to_check(entry).size)
  claim result.failed >= entries.sum(entry => count_broken(entry))

  // The harm, apart from the counting: a report with no failure has let nothing broken through.
  claim result.failed > 0 or all_are_intact(entries)

  // There's a failure just when a message was refused, or a review found a fault.
  claim (result.failed == 0) == found_no_fault()

  var report = Report { file_name: printf.replace_control_chars(file_name), is_quiet }
  for index, entry in entries {
    invariant report.failed >= entries[..index].sum(done => count_broken(done))

    report.check_entry(entry)
  }

  report
}

pub fn Report.text(self) -> Text {
  var summary = "{@passed} passed"
  if @passed_with_warnings > 0 { summary.add(" ({@passed_with_warnings} with warnings)") }
  summary.add(", {@failed} failed")
  if @untranslated > 0 { summary.add(", {@untranslated} untranslated") }
  if @not_printf > 0 { summary.add(", {@not_printf} skipped as not printf formats") }
  "{@findings}{@file_name}: {summary}\n"
}
