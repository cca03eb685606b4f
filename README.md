# Pipes That Won't Stay Tuned

An HTTP service that keeps pitch readings for every organ pipe, removes the effect of temperature
and picks out the pipes that really drift. SPEC.md has the brief, and NOTES.md the rules.
