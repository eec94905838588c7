// Sums the pairs of a folder's sweeps, on all cores.
import cores
import ./area { Area }
import ./catalog { FilePair, Sweep }
import ./folders { path_in }
import ./frame { Header, Scene }
import ./measurement { Measurement }
import ./pair_files { are_sums_of_files, sum_with_buffer }
import ./sums { PairSums }

// Buffers that no core is using. A new one for each pair takes up to twice the memory, since small
// values are allocated in the space that the last one left.
type SpareBuffers { buffers: List<List<u8>> = [] }

fn SpareBuffers.lend(edit self) -> List<u8> { @buffers.pop() else [] }
fn SpareBuffers.give_back(edit self, take buffer: List<u8>) { @buffers.push(buffer) }

locked port Spares = SpareBuffers { lend, give_back }

spec fn are_sums_of_pair(totals: PairSums, folder: Path, files: FilePair, area: Area) -> Bool {
  are_sums_of_files(
    totals,
    path_in(folder, files.first).display(),
    path_in(folder, files.second).display(),
    area,
  )
}

spec fn is_from_files(measured: Measurement, folder: Path, sweep: Sweep, area: Area) -> Bool {
  every one in measured.exposures {
    every scene: Scene {
      if one.pair(scene) is some(pair) {
        any files in sweep.pairs {
          measurement.is_place_of(files, sweep.grid, one.micros, scene, pair)
            and are_sums_of_pair(pair.totals, folder, files, area)
        }
      }
    }
  }
}

spec fn are_rounds_right(folder: Path, area: Area) -> Bool {
  every measurement.sum_round(asked, _) returned answers {
    answers.size == asked.size
      and every at, files in asked { are_sums_of_pair(answers[at], folder, files, area) }
  }
}

pub fn measure(folder: Path, sweeps: [Sweep], area: Area) -> List<Measurement> {
  // Every pair that's measured has the exact sums of the files that were shot for its place.
  claim if succeeds {
    result.size == sweeps.size and every i, sweep in sweeps {
      result[i].is_of(sweep)
        and result[i].has_all_needed(sweep.pairs)
        and is_from_files(result[i], folder, sweep, area)
    }
  }

  measure_in_rounds(folder, sweeps, area)
}

// This is apart from `measure` so that its two claims can be proved first, and then joined.
fn measure_in_rounds(folder: Path, sweeps: [Sweep], area: Area) -> List<Measurement> {
  claim if succeeds { are_rounds_right(folder, area) }
  claim if succeeds {
    result.size == sweeps.size and every i, sweep in sweeps {
      result[i].is_of(sweep)
        and result[i].has_all_needed(sweep.pairs)
        and result[i].has_own_sums(sweep)
    }
  }

  with Spares = SpareBuffers {} {
    measurement.measure(sweeps, pairs => sum_pairs(folder, pairs, area))
  }
}

fn sum_pairs(folder: Path, pairs: [FilePair], area: Area) -> List<PairSums> {
  claim if succeeds {
    result.size == pairs.size
      and every at, files in pairs { are_sums_of_pair(result[at], folder, files, area) }
  }

  cores.map(pairs, pair => {
    var buffer = Spares.lend()
    (first, second) = (path_in(folder, pair.first), path_in(folder, pair.second))
    cataloged = Header { grid: pair.grid, shot: pair.shot }
    totals = sum_with_buffer(edit buffer, first, second, area, :vector, cataloged)
    Spares.give_back(buffer)
    totals
  })
}
