# Pin to Pin

A wiring table that traces every signal through a chain of cables, adapters and splices.
