# Reviews

## 2027-01-06, at 406884f: no bug found

### What I tried
- **Real catalogs.** I checked 2,564 (143 MB), and ran `--fix` on them. All 11 repairs look right. Answering `=` to 10,896 questions in 210 of them changed only numbers, and `msgfmt --check-format` accepted the files.
- **32,000 generated entries,** with stars, macros, escapes and split strings, through `--ask` with good and bad answers. There was no panic, just the entries listed as fixed changed, and a further `--fix` changed nothing. The real gettext left no macro unexpanded in what passed.
- **Saving.** I tried chains of links, hard links, pipes, odd file names, lost output, two runs at once, and a file that's edited or removed during a question. The owner, the ACL and the read and write permissions were kept. I ran as root, so no save was refused for lack of permission.
- **A real terminal,** with Ctrl-C, Ctrl-D and a suspended run, and a piped answer that came after two minutes.
- **Size.** 4,096 arguments, a 30 MB message, 200,000 entries and 3,000 files each took under 8 seconds.

### For the owner to decide
Each of these follows a written rule, or falls under none, but could hurt a user. I saw each in the built program. Arrows go from an original to its translation.

**Not yet under README.md's limits**
1. **`--fix` swaps two values if she only changed their widths.** `%-10s %-12s` → `%-12s %-10s`, as for a table whose German columns need other widths, is saved as `%2$-12s %1$-10s`, with no warning and code 0. No real catalog had this. Should a swap that only a width shows be asked about?
2. **An answer is reused where there are no words to show the order.** Take `%s %s` → `%s %s` under the contexts "given name, family name" and "size, unit". Answering `2 1` for the first also saves `%2$s %1$s` for the second, with only its `fixed` line. The ticket asks for this. Should a translation with no words be asked about each time?
3. **An argument that only `msgid` has can be lost in silence.** With `Remove %s?` and the plural `Remove the files?`, the first form `Löschen?` passes with no warning. One that keeps the `%s` fails with "the program passes 0 arguments". msgfmt refuses that too. Should such an original be reported?
4. **`yes = | tmp/main --ask de.po` may never end.** `%s to %s` → `nach %s` is asked about, though every answer is refused. The German catalog of GNU make has such an entry: it printed 155,000 refusals in 2 seconds, and saved nothing. Should a question that has no acceptable answer be left out?
5. **`=` can reverse numbers that she wrote.** For `%s to %s: %d` → `%2$s nach %1$s: %4$d`, the one wrong number puts the others in doubt. `=` then saves `%1$s nach %2$s: %3$d`, though it's easily taken for "as it stands".
6. **A plural with a form missing passes,** as in a file that's cut short after `msgstr[0]`, since `nplurals` isn't read. An empty form fails. An empty file gives code 0 too.
7. **`%.0s` counts as keeping a string.** `Open %s` → `%.0s öffnen` passes with no warning.
8. **Three rare layouts that msgfmt accepts get code 2:** `msgstr [0]`, a `domain` line, and a backslash that continues a string on the next line.
9. **Two small exceptions to what README.md says of remembered answers.**
   - Take three contexts of `%d of %d: %s to %s`, translated `%1$d/%2$d %s %s`, `%2$d/%1$d %s %s` and `%1$d/%2$d %s %s`. The second answer replaces the first, so the third is asked about, or after Ctrl-D is left failing. NOTES.md allows this.
   - If a file is also named through a hard link, a translation that she skipped can be filled in under that second name.

**Already named in README.md or NOTES.md**

10. **Plural forms with different words are each asked about,** such as `Nach %s %d Datei von %s` and `Nach %s %d Dateien von %s`. The ticket calls the second a repeat, so answers that are piped in by its rule run out or go to the wrong question. This is the open question in NOTES.md.
11. **A plural form can print its count in place of another number.** `%d files on disk %d` → `Eine Datei auf Platte %d` passes, and `--quiet` hides the warning. `--ask` refuses the true answer, `2`, and accepts `1`.
12. **A dropped `%.4s` limit can crash a program, and only warns.** `--fix --quiet` saves `Tag %2$s: %1$d Bytes` for `%d bytes of tag %.4s`, and shows just a count of warnings.
13. **`--fix` garbles prose with no flag, as well as dates.** `10% discount, 5% surcharge` → `5% sind Aufschlag, 10% der Rabatt` is saved as `5%2$ sind Aufschlag, 10%1$ der Rabatt`, with code 0.
14. **These give code 0 with no warning:** a wrong type under `objc-format` or `C-format`, `%2147483647d` for `%d`, and a number that's kept only as a `*`.

## 2027-01-06, at bfc6456: two bugs, both on rare input

### Bugs
**A. Numbering breaks a working translation that Python also prints.** xgettext writes both of these flags when a C file and a Python file share a message.

    #, c-format, python-format
    msgid "Copy %s to %s"
    msgstr "%s nach %s kopieren"

- **Command:** `echo '1 2' | tmp/main --ask de.po`
- **Right answer:** The translation stays as it is, or she's told that numbers would break it. The file says that Python prints it too, Python has no `N$`, and the checker is there to keep a translation from crashing a program. NOTES.md lets `c-format` outweigh the other flag, but only in deciding which entries are checked.
- **What it did:** It saved `%1$s nach %2$s kopieren`, with no warning and code 0. Before, `msgfmt --check-format` accepted the file, and Python printed `a nach b kopieren`. Afterwards that check refuses the whole file, and Python raises `ValueError: unsupported format character '$'`. The plain report advises the same numbers, and `--fix` writes repairs into such entries too.

**B. A stray `#~` line cancels `no-c-format`, and `--fix` then garbles the entry.** A hand edit could leave one behind, as when an obsolete entry is brought back.

    #, no-c-format
    #~
    msgid "%a %d"
    msgstr "%d %a"

- **Command:** `tmp/main --fix de.po`
- **Right answer:** The entry is skipped, and the file stays as it is. NOTES.md says that flags are read as gettext reads them, and `msgcat` accepts this file and keeps the flag on the entry.
- **What it did:** It saved `%2$d %1$a`, which strftime prints as it stands, with code 0. Without `--fix`, the correct translation fails with code 1. `#~ #: a.c:1` in place of the bare `#~` is garbled too.

### What I tried
- **Real translations with a known answer.** I took the numbers out of 2,355 that their translators had numbered. All 379 repairs gave back the translator's own text, and no reordered one passed in silence. I also changed one `%s` to `%d`, or the reverse, in 277,307 that pass, and every one then failed.
- **40,000 generated reorderings,** with stars, repeats and partial numbers. All 32,681 repairs were the ones that were meant, and `--fix` wrote just the report's. The hardened `printf` printed them rightly, but for item 20 below.
- **Encodings and layouts.** I tried byte-order marks, CR LF, UTF-16, Latin-1, zero bytes, merge markers, joined catalogs, a catalog quoted in a message, and right-to-left text.
- **Ways of running it.** I tried closed streams, the catalog or the report as the answers, a link to the program, an empty environment, a removed working folder, a locked file and few file descriptors.
- **Growth.** 40,000 different answers, skips, plural forms or entries on one line each took under 3 seconds.

### For the owner to decide
These go on from the first review's list. I saw each in the built program.

15. **After a piped answer is refused, the next question's answer is taken for it.** With the lines `2,1` and `1 2` for two questions, the first translation is saved with `1 2`, the opposite of what she meant, and the code is 0. Should a refusal stop the questions when the input isn't a terminal?
16. **Numbers that she wrote in the wrong place are taken for wording.** `%d files in %s` → `In %s$2 sind %d$1 Dateien` is saved as `In %2$s$2 sind %1$d$1 Dateien`, which passes with no warning. Nine real translations pass with such numbers, written `%s$2`, `2$%s` or `%2s`. Should they get a warning of their own?
17. **A plural accepts the same number twice.** For `%d of %d files` → `%d von %d Dateien`, the slip `1 1` is saved, and remembered for the other forms. It only warns of a left-out argument, which `--quiet` hides. Should an answer that drops an argument which she had a placeholder for be refused?
18. **`--fix` undoes a choice that's made with `%.0s`.** `%s%.0s` → `%.0s%s` prints the second string in place of the first. It's saved as `%2$.0s%1$s`, which prints the first again. This is item 1's rule, and so is the swap of `%.1f of %.2f` → `%.2f von %.1f`.
19. **These give code 0 with no warning:** `%s: %d%% off` → `%s: 10%iger Rabatt`, where printf takes `%i` for the number, and a file whose lines end in CR alone, which is read as one comment if it begins with one. msgfmt accepts both too.
20. **glibc 2.36 prints `%0*g` differently once it's numbered,** if the width is negative. With -7 and 15.0, `%0*g in %s` prints `15` and spaces, but its repair `%3$s: %2$0*1$g` prints `1500000`. The fault is glibc's.
21. **Direction marks are shown as escapes,** such as `\342\200\217`, which makes a Hebrew or Persian question harder to read. The saved file keeps them as she wrote them.
22. **Under `ulimit -f 100`, even a plain check stops with code 101,** in Stet's call of the C library, and blames "too many open files". It runs under `ulimit -f 1024`.
