# The Stockpile Exercise

An HTTP service for a turn-based exercise in which depot keepers practice for an emergency. SPEC.md describes it.
