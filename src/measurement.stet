// What's known of one sensitivity setting.
import ./catalog { Sweep }
import ./exposure { Exposure }
import ./frame { Channel, Sensitivity }
import ./screen { Pair }
import ./sums { PairSums }
import ./transfer { Curve }

// `exposures` are in order of time.
pub data Measurement { sensitivity: Sensitivity, white: u16, exposures: List<Exposure> }

// `totals` has the sums of each of the sweep's pairs.
pub fn Measurement.new(sweep: Sweep, totals: [PairSums]) -> Measurement {
  require totals.size == sweep.pairs.size

  var by_time = Map<u32, Exposure>()
  for at, files in sweep.pairs {
    micros = files.shot.micros
    pair = Pair {
      scene: files.shot.scene,
      black: sweep.grid.black,
      white: sweep.grid.white,
      totals: totals[at],
    }

    edit slot = by_time.get_or_insert(micros, Exposure { micros })
    match pair.scene {
      :dark => slot.dark = pair
      :lit => slot.lit = pair
    }
  }

  Measurement {
    sensitivity: sweep.sensitivity,
    white: sweep.grid.white,
    exposures: by_time.values(),
  }
}

pub fn Measurement.curve(self, channel: Channel) -> Curve {
  transfer.fit(@exposures, channel, @white)
}
