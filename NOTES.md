# Notes

## Open questions
- **Should two placeholders of one type fail a translation whose types are all right?** `%s nach %s` for `%s to %s` can't crash, but nothing shows whether the two were swapped. The checker says so in a warning, and the translation passes. Failing it would make her number every such message.

## Rules that must always hold
1. A translation that would read an argument as the wrong type, or one that the program doesn't pass, never passes.
2. A suggested repair leaves my wording and my word order alone. Only the placeholders' numbers change.
3. A suggested repair itself passes the same check.
4. When two placeholders share a type and nothing shows which is which, I'm told so, and the checker doesn't choose for me.
5. The C library's count of arguments is never believed until it's within bounds and agrees with the checker's own scan. A message on which the two disagree never passes.
