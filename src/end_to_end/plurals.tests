// What a plural's forms may leave out, and what happens to an empty one.
import server/scenarios { CommandResult }
import ../main { with_tool }
import ./helpers { run_on }

test "every form of a plural is checked, even if it's fuzzy" with scenarios {
  contents = """
    #, fuzzy
    msgctxt "status"
    msgid "One file"
    msgid_plural "%d files"
    msgstr[0] "%d Datei"
    msgstr[1] "%s Dateien"
    """
  stdout = """
    de.po:6: error: it reads argument 1 as a string, but the program passes an int
      context:     "status"
      original:    "%d files"
      translation: "%s Dateien"

    de.po: 1 passed, 1 failed

    """
  with_tool(() => {
    expect run_on(contents) == CommandResult { exit_code: 1, stdout }
  })
}

test "a plural with an empty singular isn't taken for the header" with scenarios {
  with_tool(() => {
    expect run_on(`msgid "" msgid_plural "%d files" msgstr[0] "%s Dateien"`).exit_code == 1
  })
}

test "a plural form without its count passes with a warning" with scenarios {
  with_tool(() => {
    outcome = run_on(`msgid "%d file" msgid_plural "%d files" msgstr[0] "eine Datei"`)
    expect outcome.exit_code == 0
    expect outcome.stdout.starts_with("de.po:1: warning: it leaves out argument 1, which is right")
  })
}

test "a plural form that loses its folder fails" with scenarios {
  contents = """
    #, c-format
    msgid "%d file in %s"
    msgid_plural "%d files in %s"
    msgstr[0] "%d Datei"
    msgstr[1] "%d Dateien in %s"
    """
  stdout = """
    de.po:4: error: it leaves out argument 2
      original:    "%d files in %s"
      translation: "%d Datei"

    de.po: 1 passed, 1 failed

    """
  with_tool(() => {
    expect run_on(contents) == CommandResult { exit_code: 1, stdout }
  })
}

test "a plural form may lose an integer, or a string if no integer is printed" with scenarios {
  contents = """
    #, c-format
    msgid "%s: %lu file"
    msgid_plural "%s: %lu files"
    msgstr[0] "%s: eine Datei"
    msgstr[1] "%s: %lu Dateien"

    #, c-format
    msgid "%s: shrank by %s byte"
    msgid_plural "%s: shrank by %s bytes"
    msgstr[0] "%s: um ein Byte geschrumpft"
    msgstr[1] "%1$s: um %2$s Bytes geschrumpft"

    #, c-format
    msgid "%s file"
    msgid_plural "%s files"
    msgstr[0] "eine Datei"
    msgstr[1] "%s Dateien"
    """
  with_tool(() => {
    expect run_on(contents, "--quiet")
      == CommandResult { stdout: "de.po: 6 passed (3 with warnings), 0 failed\n" }
  })
}

test "a plural form can't lose a float or a character beside a count" with scenarios {
  contents = """
    #, c-format
    msgid "%<PRIu64> file, %.1f MB"
    msgid_plural "%<PRIu64> files, %.1f MB"
    msgstr[0] "%<PRIu64> Datei"
    msgstr[1] "%<PRIu64> Dateien, %.1f MB"

    #, c-format
    msgid "%d file of type %c"
    msgid_plural "%d files of type %c"
    msgstr[0] "%d Datei vom Typ %c"
    msgstr[1] "%d Dateien"
    """
  stdout = """
    de.po:4: error: it leaves out argument 2
      original:    "%<PRIu64> files, %.1f MB"
      translation: "%<PRIu64> Datei"

    de.po:11: error: it leaves out argument 2
      original:    "%d files of type %c"
      translation: "%d Dateien"

    de.po: 2 passed, 2 failed

    """
  with_tool(() => {
    expect run_on(contents, "--quiet") == CommandResult { exit_code: 1, stdout }
  })
}

test "there's no repair for a plural form that loses its folder" with scenarios {
  contents = """
    #, c-format
    msgid "%d file of type %c in %s"
    msgid_plural "%d files of type %c in %s"
    msgstr[0] "Typ %c: %d Datei"
    msgstr[1] "Typ %c in %s: %d Dateien"
    """
  stdout = """
    de.po:4: error: it reads argument 1 as a character, but the program passes an int
      original:    "%d files of type %c in %s"
      translation: "Typ %c: %d Datei"

    de.po:5: error: it reads argument 1 as a character, but the program passes an int
      original:    "%d files of type %c in %s"
      translation: "Typ %c in %s: %d Dateien"
      repair:      "Typ %2$c in %3$s: %1$d Dateien"

    de.po: 0 passed, 2 failed

    """
  with_tool(() => {
    expect run_on(contents) == CommandResult { exit_code: 1, stdout }
  })
}

test "an empty form beside a filled one fails, with no warning" with scenarios {
  contents = """
    #, c-format
    msgid "%d file"
    msgid_plural "%d files"
    msgstr[0] "%d Datei"
    msgstr[1] ""

    #, c-format
    msgid "%d file in %s"
    msgid_plural "%d files in %s"
    msgstr[0] ""
    msgstr[1] "%d Dateien in %s"
    """
  stdout = """
    de.po:5: error: this plural form is empty, though another is filled in
      original:    "%d files"
      translation: ""

    de.po:10: error: this plural form is empty, though another is filled in
      original:    "%d files in %s"
      translation: ""

    de.po: 2 passed, 2 failed

    """
  with_tool(() => {
    expect run_on(contents) == CommandResult { exit_code: 1, stdout }
  })
}

test "an empty form fails without placeholders too, unless its entry isn't checked" with scenarios {
  contents = """
    msgid "Delete the file?"
    msgid_plural "Delete the files?"
    msgstr[0] "Datei löschen?"
    msgstr[1] ""

    #, c-format
    msgid "%d folder"
    msgid_plural "%d folders"
    msgstr[0] ""
    msgstr[1] ""

    #, python-format
    msgid "%(n)d link"
    msgid_plural "%(n)d links"
    msgstr[0] "%(n)d Link"
    msgstr[1] ""
    """
  stdout = """
    de.po:4: error: this plural form is empty, though another is filled in
      original:    "Delete the files?"
      translation: ""

    de.po: 1 passed, 1 failed, 1 untranslated, 1 skipped as not printf formats

    """
  with_tool(() => {
    expect run_on(contents) == CommandResult { exit_code: 1, stdout }
  })
}

test "a form of only blanks isn't empty" with scenarios {
  blanks = each(" ", `\t`, `\n`)
  start = "msgid \"file\" msgid_plural \"files\" msgstr[0] \"{blanks}\""
  with_tool(() => {
    expect run_on("{start} msgstr[1] \"Dateien\"")
      == CommandResult { stdout: "de.po: 2 passed, 0 failed\n" }
    expect run_on("{start} msgstr[1] \"\"").stdout
      .starts_with("de.po:1: error: this plural form is empty, though another is filled in")
  })
}

test "a faulty original is the error shown for an empty form too" with scenarios {
  with_tool(() => {
    outcome = run_on(`msgid "%s file" msgid_plural "%d files" msgstr[0] "" msgstr[1] "%d Dateien"`)
    heading = "de.po:1: error: in the original, it reads argument 1 as both an int and a string"
    expect outcome.exit_code == 1
    expect outcome.stdout.lines().filter(line => line.starts_with("de.po:1:")) == [heading, heading]
  })
}
