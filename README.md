# predicates

Always-correct side, circle and sphere tests on floating-point coordinates.
