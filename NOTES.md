# Notes

## Open questions
None.

## Rules that must always hold
1. A translation that would read an argument as the wrong type, or one that the program doesn't pass, never passes.
2. The C library's count of arguments is never believed until it's within bounds and agrees with the checker's own scan. A message on which the two disagree never passes.
3. A plural form that passes isn't empty. It leaves out nothing but the last argument of `msgid_plural`, and that only if `msgid_plural` prints it as an integer, or prints no argument as one.
4. A repair or a save changes only the placeholders' numbers. My wording, my word order and the rest of my file are left alone.
5. Every repair that's suggested and every translation that's written passes the check, so a second `--fix` changes nothing.
6. When two placeholders share a type and nothing shows which is which, I'm told so, and the checker doesn't choose for me. The choice is written only with `--ask`, and only as I answered it.
7. A file is saved only with `--fix` or `--ask`, and whole or not at all. Every translation that changes is listed as fixed, even one that's filled in from an earlier answer.
8. No shared entry is ever changed or offered a repair.
9. A piped line is only ever taken for its own question: the first line for the first one printed, and so on.
10. `=` never changes a number that I wrote after a listed placeholder's `%`.

## Other rules

### Entries and flags
- Every entry is checked, even a fuzzy one. The exceptions are the header, an obsolete or untranslated entry, and one that's flagged `no-c-format` or as another language's format. Any `c-format` flag outweighs those flags.
- The flags that have an entry skipped as another language's format are the ones that make a `c-format` entry shared. `possible-python-format`, `objc-format` and a mistyped `C-format` all count.
- Flags come after `#,` or `#!`, and are parted by commas or blanks. A `#~` before such a line makes no difference, so `#~ #, no-c-format` counts.
- All of an entry's lines of flags are added up to decide whether it's skipped or shared, though gettext heeds only the last.
- Flags above an obsolete entry's `#~ msgid` belong to that entry alone. No other `#~` line cancels a flag.

### Errors and warnings
- A translation shows only its first error. If the original is at fault, the translation fails too, with that error, since it can't be checked.
- A number in the wrong place is shown in place of any mismatch with the original, even mixed numbering or a stray percent sign. A message that can't be read, or a macro that gettext won't expand, still comes first.
- Types are C's own, so `%d` and `%u` differ, as do `%ld` and `%lld`. `%d` and `%i` are the same, as are `%u` and `%x`.
- A `*` has to stay with the same value, and as a width or a precision, as in the original.
- A plural's `msgid` mustn't take an argument as another type than `msgid_plural` does.
- An empty form beside a filled one gets no warning and no repair with its error. A form of only blanks isn't empty, and an entry whose forms are all empty is untranslated.
- A repair is shown with any warnings that it would get itself.
- `%n` never passes, and `%m` has to appear as often as in the original.
- A placeholder or a `%m` with the space flag, as in `50% der` or `50% mehr`, fails as a stray percent sign unless the original uses that flag.
- `%Ld` and `%qd` fail where glibc reports them as an int, as 2.36 does. Once they're numbered, its printf cuts them down to one.
- Macros such as `%<PRIu64>` are understood. The plain, LEAST and FAST sizes are different types.
- A translation with a macro fails where gettext would hand it to printf unexpanded: if the entry's last line of flags doesn't make it `c-format`, or if it also has `%b` or `%B`. If it isn't `c-format` and its `msgid` has a macro too, gettext never finds the entry, so it passes.

### Which placeholder is which
- Three things show which placeholder is which, after its type: my own numbers, unless one of them is wrong; its letter; and its whole spelling. A letter or a spelling counts only if I use none more often than the original does, among all that it would tell apart. Order never counts.
- A number after the `%` counts even if its `*` has none yet, unless it could then mean two different stars, which makes it as good as wrong. A number on the `*` alone shows nothing.
- A translation with more placeholders of some type than the original has for it gets just its error. It's told of a choice once that's mended.
- A swap that the letter or the spelling shows, such as `%x %u` for `%u %x`, fails unless I have numbered it that way. That holds where the original repeats an argument too, as in `%s %s` for `%1$s %1$s %2$-9s`.

### Questions and answers
- A translation isn't asked about if two choices of a listed placeholder are one argument with different stars. Stars that a clue or my own numbers tell apart don't stop the question.
- An answer's numbers are plain digits, so `2$` and `+2` are refused. `=` is refused too if it leaves a placeholder with no choice, as it can where the original repeats an argument.
- An accepted answer is remembered even if its file can't be saved, and `=` as the numbers that it stood for. A skip or a refused answer is never reused for another translation.
- A later question is a repeat if it has the same original (for a plural, `msgid_plural`), lists the same placeholders as they're written, and has the same wording apart from its numbers. A repeat that's filled in takes no line from a pipe.
- A repeat is asked after all, with no refusal shown, if the remembered numbers would be refused, or if my own numbers on the other placeholders would make it another text than the one that I answered.
- Input that can't be read counts as ended, and standard error says why. If a question can't be printed, the run ends with code 3, and that file isn't saved.

### Saving
- A number that stays the same keeps its bytes. One that's added or changed goes right after its `%` or `*`, even if the old one began in the next string.
- Where an escape such as `\x25` or `\45` would swallow a new number's first digit, that digit is written as an escape too, as in `\x25\062$s`.
- A file that has changed since it was read gets code 2 and no report, even if there was nothing to write.
