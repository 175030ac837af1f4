# elites

A Stet package that searches for a whole map of good and varied solutions. See SPEC.md.
