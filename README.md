# Ratings With Late Results

An HTTP service for a table tennis ladder. SPEC.md describes it.
