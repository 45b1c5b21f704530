// The index of an invented book about lighthouses, with one or two of each fault planted in it.
import ./rules/draft { Draft }

pub const sample_text: Str = embed "sample.txt"

pub fn sample() -> Draft { Draft { ..Draft(sample_text), allowance: 70 } }
