# flatqueue
A priority queue that many threads share by flat combining. SPEC.md describes it.
