# Reset Sequence Trace Checker

An HTTP service that checks signal traces against a team's reset rules. SPEC.md describes it.
