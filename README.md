# Derived gold rate board
A broker where a jeweler's counters subscribe to rates that are calculated from other rates, and never see a half-updated set. SPEC.md has the brief.
