# Appeals waiting on a test case

A library, called from Go, that simulates a tax tribunal's backlog. SPEC.md has the brief, and
NOTES.md has the rules.
