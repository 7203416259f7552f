# harris
A library for C that turns an excavation's records into an ordered sequence of deposits, with dating
limits and contradictions. SPEC.md is the brief, and NOTES.md has the rules.
