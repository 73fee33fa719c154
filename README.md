# Cell Zone Configuration Registry

An HTTP service on Postgres that stores each robot cell's warning, slowdown and stop zones. SPEC.md
describes it, and NOTES.md has its rules.
