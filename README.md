# Discharge Test Grader

An HTTP service that grades battery discharge tests. SPEC.md describes it.
