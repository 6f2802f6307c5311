# Lean Build Matrix

Turns lists of platforms, versions and options into a small set of build jobs that covers every
permitted pair of choices.
