# flashbch

A binary BCH codec for flash pages. SPEC.md says what it's for, and NOTES.md has its rules.
