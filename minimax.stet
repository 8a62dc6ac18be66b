// Finds the lowest-degree polynomial that meets a maximum error over a grid, by Remez exchange, and
// rounds it to fixed point.

pub module
