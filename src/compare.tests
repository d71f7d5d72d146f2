pub fn original_of(text: Str, is_plural: Bool = false) -> Original {
  Original.new(parse_message(text), is_plural)
}

fn fault_of(original: Str, translation: Str) -> Fault? {
  original_of(original).fault(parse_message(translation))
}

test "a translation with the right arguments is safe" {
  expect fault_of("Done", "Fertig") is none
  expect fault_of("%d files in %s", "%d Dateien in %s") is none
  expect fault_of("%d files in %s", "In %2$s: %1$d Dateien") is none
  expect fault_of("%2$s has %1$d", "%5i in %-9s") is none
  expect fault_of("Hello %s", "%1$s, o %1$s") is none
  expect fault_of("%d: %.*s", "%3$.*2$s: %1$d") is none
  expect fault_of("% d%%: %m", "%m: % d %%") is none
}

test "the folder moved ahead of the count reads an int as a string" {
  expect fault_of("%d files in %s", "In %s sind %d Dateien")
    == :wrong_type(Read { argument: 1, kind: :string, is_numbered: false }, :int)
}

test "types that the C library can't tell apart still differ" {
  (a, b) = each(("%s", "%ls"), ("%c", "%lc"), ("%d", "%u"), ("%ld", "%lld"), ("%zu", "%lu"))
  expect fault_of(a, b) is some(:wrong_type(_, _))
  expect fault_of(b, a) is some(:wrong_type(_, _))
}

test "every use of an argument is checked, and not just the last" {
  expect fault_of("%d", "%1$s %1$d") is some(:wrong_type(_, :int))
  expect fault_of("%s", "%1$*1$s") is some(:wrong_type(_, :string))
}

test "arguments can't be added or left out" {
  expect fault_of("Done", "%s fertig") is some(:extra_argument(_, 0))
  expect fault_of("%d", "%2$d") is some(:extra_argument(_, 1))
  expect fault_of("%d files in %s", "%d Dateien") == :left_out(2)
  expect fault_of("%d files in %s", "Dateien in %2$s") == :left_out(1)
}

test "numbers are on every placeholder or on none" {
  expect fault_of("%d %s", "%2$s %d") == :mixed_numbering
  expect fault_of("%*d", "%2$*d") == :mixed_numbering
}

test "a star stays with its value" {
  expect fault_of("%.*s", "%d %s") == :wrong_stars("%d")
  expect fault_of("%.*s", "%*s") == :wrong_stars("%*s")
  expect fault_of("%.*s %.*s", "%2$.*3$s %4$.*1$s") == :wrong_stars("%2$.*3$s")
}

test "a lone percent sign is caught" {
  expect fault_of("%d%% of the files", "50% der Dateien") == :stray_percent("% d")
  expect fault_of("50%% more", "50%-mal mehr") == :error_texts(1, 0)
  expect fault_of("Failed: %m", "Fehler") == :error_texts(0, 1)
}

test "a lone percent sign before an m doesn't pass for the error text" {
  expect fault_of("Disk 100%% full: %m", "Platte 100% mit Daten voll") == :stray_percent("% m")
  expect fault_of("50%% more", "50% mehr") == :stray_percent("% m")
  expect fault_of("% m", "% m") is none
}

test "an original has to say what the program passes" {
  expect original_of("%2$s") fails :left_out(1)
  expect original_of("%1$s %1$d") fails :two_types(_, :string)
  expect original_of("%1$s %s") fails :mixed_numbering
  expect original_of("100%") fails :unreadable(_)
}

test "a singular can't contradict its plural" {
  plural = parse_message("%d files in %s")
  expect Original.of_plural(parse_message("One file"), plural).passed == [:int, :string]
  expect Original.of_plural(parse_message("One file in %s"), plural) fails :two_types(_, :int)
}
