// Vague quantities such as "roughly ten", held as nested ranges of plausibility.

pub module
