# Notes

## Open questions
- **What is the "closest group"?** We take it to be the closest in pattern, and not on the map.
  Sites have no coordinates.
- **Do closures and festivals belong in a street's yearly average?** SPEC.md only keeps them out of
  the factors. We leave them out of the averages too, so an average is that of an ordinary day.
- **Are buses, trucks and pedestrians modes of their own?** We have two: `bicycle` and `vehicle`.

## Rules that must always hold
1. A missing hour is never treated as an empty street.
2. A day that a planner marked as a closure or a festival never shapes a factor.
3. A bicycle count is never scaled by car patterns, nor a vehicle count by bicycle patterns.
4. Every estimate names its source counts and factors, and I can work it out again from them.
5. What a stuck counter reported never gets into an estimate or a factor.
6. An error is measured on sites that had no part in the factors that they were tested with.
7. A count that was accepted is never lost or counted twice, and only a planner or a source that's
   assigned to the site can post one.
