# Staircase lock session controller

A TCP server that guides boats through a simulated staircase of canal locks. SPEC.md says what it's for.
