// The network that's being worked on.
import ./patterns

pub var network = patterns.fern()
