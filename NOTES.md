# Notes

## Open questions
None.

## Rules that must always hold
1. A translation that would read an argument as the wrong type, or one that the program doesn't pass, never passes.
2. A suggested repair leaves my wording and my word order alone. Only the placeholders' numbers change.
3. A suggested repair itself passes the same check.
4. When two placeholders share a type and nothing shows which is which, I'm told so, and the checker doesn't choose for me.
5. The C library's count of arguments is never believed until it's within bounds and agrees with the checker's own scan. A message on which the two disagree never passes.
6. A plural form that passes isn't empty. It leaves out nothing but the last argument of `msgid_plural`, and that only if `msgid_plural` prints it as an integer, or prints no argument as one.
7. A saved file differs from mine only in the placeholders' numbers, and only in translations reported as fixed. It's saved whole or not at all, and only with `--fix` or `--ask`.
8. Every translation that's written passes the check, so a second `--fix` changes nothing.
9. A choice that's mine is written only as I answered it.
10. Every translation that's filled in from an earlier answer is listed as fixed. Without `--ask`, none is.
11. No shared entry is ever changed or offered a repair.
12. A piped line is only ever taken for its own question: the first line for the first one printed, and so on.
13. `=` never changes a number that I wrote after a listed placeholder's `%`.

## Other rules
- Every entry is checked, even a fuzzy one or one with no flag. The exceptions are the header, an obsolete or untranslated entry, and one that's flagged `no-c-format` or as another language's format. Any `c-format` flag outweighs those.
- An entry is shared if it's checked, but also has a flag that would have it skipped as another language's format. `possible-python-format`, `objc-format` and a mistyped `C-format` all count.
- Flags are read as gettext reads them: after `#,` or `#!`, and parted by commas or blanks. A `#~` before such a line makes no difference, so `#~ #, no-c-format` counts.
- Flags above an obsolete entry's `#~ msgid` belong to that entry alone. No other `#~` line cancels a flag.
- A translation shows only its first error. If the original is at fault, the translation fails too, since it can't be checked.
- A number in the wrong place is shown in place of any mismatch with the original, even mixed numbering or a stray percent sign. A message that can't be read, or a macro that gettext won't expand, still comes first.
- Types are C's own, so `%d` and `%u` differ, as do `%ld` and `%lld`. `%d` and `%i` are the same, as are `%u` and `%x`.
- Three things show which placeholder is which, after its type: her own numbers, unless one of them is wrong; its letter; and its whole spelling. A letter or a spelling counts only if she uses none more often than the original does, among all that it would tell apart. Order never counts.
- A number after the `%` counts even if its `*` has none yet, unless it could then mean two different stars, which makes it as good as wrong. A number on the `*` alone shows nothing.
- A translation with more placeholders of some type than the original has for it gets just its error. It's told of a choice once that's mended.
- A swap that the letter or the spelling shows, such as `%x %u` for `%u %x`, fails unless she has numbered it that way. That holds where the original repeats an argument too, as in `%s %s` for `%1$s %1$s %2$-9s`.
- A `*` has to stay with the same value, and as a width or a precision, as in the original.
- Each form of a plural is compared with `msgid_plural`, which `msgid` mustn't contradict. A form that leaves out the argument that rule 6 allows gets a warning.
- In an entry that's checked, each empty form beside a filled one fails, with no warning and no repair. If the original is at fault, that's the error shown. A form of only blanks isn't empty, and an entry whose forms are all empty is untranslated.
- Dropping or raising a string's precision, as in `%s` for `%.4s`, gets just a warning, since real translations often do it harmlessly.
- A repair is shown with any warnings that it would get itself.
- `%n` never passes, and `%m` has to appear as often as in the original.
- A placeholder or a `%m` with the space flag, as in `50% der` or `50% mehr`, fails as a stray percent sign unless the original uses that flag.
- `%Ld` and `%qd` fail where glibc reports them as an int, as 2.36 does. Once they're numbered, its printf cuts them down to one.
- Macros such as `%<PRIu64>` are understood. The plain, LEAST and FAST sizes are different types.
- A translation with a macro fails where gettext would hand it to printf unexpanded: if the entry's last line of flags doesn't make it `c-format`, or if it also has `%b` or `%B`. If it isn't `c-format` and its `msgid` has a macro too, gettext never finds the entry, so it passes.
- A translation isn't asked about if two choices of a listed placeholder are one argument with different stars. Stars that a clue or her own numbers tell apart don't stop the question.
- An answer's numbers are plain digits, so `2$` and `+2` are refused. `=` is refused too if it leaves a placeholder with no choice, as it can where the original repeats an argument.
- An accepted answer is remembered for the rest of the run, even if its file can't be saved, and `=` as the numbers that it stood for. A skip or a refused answer isn't.
- A later question is a repeat if it has the same original (for a plural, `msgid_plural`), lists the same placeholders as they're written, and has the same wording apart from its numbers. It gets the latest such answer without being printed, even after the end of the input, and takes no line from a pipe. A translation that's worded differently is asked about, even in another form of the same plural.
- A repeat is asked after all, with no refusal shown, if the remembered numbers would be refused, or if her own numbers on the other placeholders would make it another text than the one that she answered.
- A skipped translation is never filled in, even if its file is named again or through a symbolic link.
- Input that can't be read counts as ended, and standard error says why. If a question can't be printed, the run ends with code 3, and that file isn't saved.
- A number that stays the same keeps its bytes. One that's added or changed goes right after its `%` or `*`, even if the old one began in the next string.
- Where an escape such as `\x25` or `\45` would swallow a new number's first digit, that digit is written as an escape too, as in `\x25\062$s`.
- If the disk fails a save once the new file is in place, the old one is put back. If that fails too, the message says that the file may hold the new numbers. Either way the code is 2.
- A file that has changed since it was read gets code 2 and no report, even if there was nothing to write.
