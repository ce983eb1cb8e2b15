// Describes an endless series of readings as a fixed number of flat segments.

pub module
