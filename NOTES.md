# Notes

## Open questions
- **Should a use of a removed column be made to fail?** The spec says that it's reported and never redirected, so it's left exactly as written. Until a person mends it, it reads whichever column has taken that place.
- **Is a renamed column the same column?** Only the headers are given, so a new name counts as one column removed and another added.
- **Which of a script's files is the client's?** The spec doesn't say. If the scripts read one table, it's that one. If they read several, the user has to say which.

## Rules that must always hold
1. Every access that's rewritten reaches the same named column as before, even if it counts from the end.
2. A use of a removed column is always reported, and never pointed at another column.
3. Identical headers leave my scripts unchanged, byte for byte.
4. If a use of the client's rows would behave differently and isn't rewritten, I'm told about it.
5. Nothing but positions changes: my comments, spacing and encoding stay, and so do numbers that mean something else.
6. My original scripts are never overwritten.
