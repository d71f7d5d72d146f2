samples/de.po:10: error: it reads argument 1 as a string, but the program passes an int
  original:    "Found %d files in %s"
  translation: "Im Ordner %s wurden %d Dateien gefunden"
  repair:      "Im Ordner %2$s wurden %1$d Dateien gefunden"

samples/de.po:14: error: it reads argument 1 as a string, but the program passes an int
samples/de.po:14: warning: nothing shows which argument goes with "%s" and "%s"; choose by writing 2$ or 3$ after the %
  original:    "Copied %d files from %s to %s"
  translation: "Von %s nach %s wurden %d Dateien kopiert"
  arguments:   "Copied %1$d files from %2$s to %3$s"

samples/de.po:18: error: printf would take "% b" for a placeholder; write %% for a percent sign
  original:    "%s is %d%% full"
  translation: "%s ist zu %d% belegt"

samples/de.po: 3 passed, 3 failed
