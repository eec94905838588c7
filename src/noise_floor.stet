// Chooses the dark pair that gives a channel's noise floor and DSNU. `exposures` are in order of
// time.
import ./exposure { Exposure }
import ./frame { Channel }

// How many of the first `count` exposures have a dark pair that passes the channel's screen.
pub spec fn darks_among(exposures: [Exposure], channel: Channel, count: Int) -> Int {
  claim result >= 0

  if count <= 0 or count > exposures.size { return 0 }
  darks_among(exposures, channel, count - 1) + Int(exposures[count - 1].has_darkness(channel))
}

// Whether an exposure has one of the three shortest such pairs.
pub spec fn is_compared(exposures: [Exposure], channel: Channel, at: Int) -> Bool {
  0 <= at < exposures.size
    and exposures[at].has_darkness(channel)
    and darks_among(exposures, channel, at) < 3
}
