# German messages for a file manager, with some mistakes left in to show what the checker finds.
msgid ""
msgstr ""
"Language: de\n"
"Content-Type: text/plain; charset=UTF-8\n"
"Plural-Forms: nplurals=2; plural=n != 1;\n"

#, c-format
msgid "Found %d files in %s"
msgstr "Im Ordner %s wurden %d Dateien gefunden"

#, c-format
msgid "Copied %d files from %s to %s"
msgstr "Von %s nach %s wurden %d Dateien kopiert"

#, c-format
msgid "%s is %d%% full"
msgstr "%s ist zu %d% belegt"

#, c-format
msgid "%s was changed %d days ago"
msgstr "Vor %2$d Tagen wurde %1$s geändert"

#, c-format
msgid "Delete %d file?"
msgid_plural "Delete %d files?"
msgstr[0] "%d Datei löschen?"
msgstr[1] "%d Dateien löschen?"
