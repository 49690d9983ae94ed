# Proven Puzzle Level Packs

An HTTP service that publishes levels of a puzzle about crates and the tide. SPEC.md describes it.
