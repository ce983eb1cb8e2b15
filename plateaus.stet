// Describes an endless series of readings as a fixed number of flat segments.

pub module

must not panic

import ./segment

pub type Segment = segment.Segment
