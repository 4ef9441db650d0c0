# seascale
A driver for a scale that weighs boxes of fish on a moving boat. NOTES.md has its rules.
