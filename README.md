# slippery
A host for colored-peg guessing games that puts off choosing its secret. SPEC.md describes it.
