# Load Window Coordinator

An HTTP service on Postgres where teams reserve load-testing capacity on shared targets. SPEC.md describes it, and NOTES.md has its rules.
