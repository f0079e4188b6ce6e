# fuzzynum

A Stet package for vague quantities such as "roughly ten", held as nested ranges of plausibility.
