# Annual Street Traffic Estimates

An HTTP service that expands short bicycle and vehicle counts into yearly averages. SPEC.md
describes it.
