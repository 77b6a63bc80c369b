// A priority queue that many threads share by flat combining.

pub module
