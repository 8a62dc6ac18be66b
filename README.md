# minimax
Finds the lowest-degree polynomial that meets a maximum error over a grid, and rounds it to fixed
point. SPEC.md describes it.
