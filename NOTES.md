# Notes

## Open questions
- **Should two placeholders of one type fail a translation whose types are all right?** `%s nach %s` for `%s to %s` can't crash, but nothing shows whether the two were swapped. The checker says so in a warning, and the translation passes. Failing it would make her number every such message.

## Rules that must always hold
1. A translation that would read an argument as the wrong type, or one that the program doesn't pass, never passes.
2. A suggested repair leaves my wording and my word order alone. Only the placeholders' numbers change.
3. A suggested repair itself passes the same check.
4. When two placeholders share a type and nothing shows which is which, I'm told so, and the checker doesn't choose for me.
5. The C library's count of arguments is never believed until it's within bounds and agrees with the checker's own scan. A message on which the two disagree never passes.

## Other rules
- Every entry is checked, even a fuzzy one or one with no flag. The exceptions are the header, an obsolete or untranslated entry, and one that's flagged `no-c-format` or as another language's format.
- A translation shows only its first error. If the original is at fault, the translation fails too, since it can't be checked.
- Types are C's own, so `%d` and `%u` differ, as do `%ld` and `%lld`. `%d` and `%i` are the same, as are `%u` and `%x`.
- Three things show which placeholder is which, after its type: her own numbers, unless one of them is wrong; its letter; and its whole spelling. A letter or a spelling counts only if she has kept the original's for all that it would tell apart. Order never counts.
- A translation with more placeholders of some type than the original has for it gets just its error. It's told of a choice once that's mended.
- A swap that the letter or the spelling shows, such as `%x %u` for `%u %x`, fails unless she has numbered it that way.
- A `*` has to stay with the same value, and as a width or a precision, as in the original.
- Each form of a plural is compared with `msgid_plural`, which `msgid` mustn't contradict. A form may leave out the last argument, with a warning. An empty form beside filled ones is checked like any other.
- Dropping or raising a string's precision, as in `%s` for `%.4s`, gets a warning.
- `%n` never passes, and `%m` has to appear as often as in the original.
- A placeholder with the space flag, as in `50% der`, fails as a stray percent sign unless the original uses that flag.
- `%Ld` and `%qd` fail where glibc reports them as an int, as 2.36 does. Once they're numbered, its printf cuts them down to one.
- Macros such as `%<PRIu64>` are understood.
