# Bottle Sack Clearing

An HTTP service on Postgres that matches shops' sacks of empties to counting center results,
corrects advance payments and bills the drink producers. SPEC.md has the brief, and NOTES.md the rules.
