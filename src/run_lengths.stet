// How many bits a run of one level stands for, by its length in samples.

// The fewest samples that round to 1, 2, 3 and 4 bits. No reply has a run of four, so that's a
// pause.
pub type ShortestRuns = [RunLength; 4]

// The longest is 3.5 bits of the slowest reply on the fastest clock. A lane can add two of them.
pub type RunLength = i32 where 0 <= it < 1 << 28
