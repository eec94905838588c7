import ./helpers { ideal_pair, ideal_sums }
import ./sums { Sums }

// Dark pairs with these noises, in hundredths of a DN. One that's none fails the screen.
fn darks(noises: [Int?]) -> List<Exposure> {
  List.filled_by(noises.size, at => {
    sums = match noises[at] {
      some(noise) => Sums { ..ideal_sums(100.0, 0.0), squared_differences: 200 * noise * noise }
      none => Sums { ..ideal_sums(100.0, 0.01), at_white: 5000 }
    }

    Exposure { micros: u32(at + 1), dark: ideal_pair(:dark, sums) }
  })
}

fn chosen(noises: [Int?]) -> Size? { find(darks(noises), :red)?.at }

test "just 5% more noise is allowed, even under 0.5 DN" {
  scale = each(1..=100)
  expect chosen([21 * scale, 20 * scale]) == 0
  expect chosen([21 * scale + 1, 20 * scale]) == 1
}

test "each pair is compared with the quietest, and not just the next" {
  expect chosen([108, 104, 100]) == 1
}

test "a fourth pair never joins the comparison" {
  expect chosen([900, 200, 200, 100]) == 1
  expect chosen([none, 200, none, 200, 100, 50]) == 4
  expect chosen([none]) is none
}

type Noise = Int where 100 <= it <= 115

test "the choice is a plain model's" (noises: List<Noise?>) {
  compared = copy noises.filter_map(noise => noise).first_items(3)
  expected = compared.min().map(least => {
    noises.find_where(found => found is some(noise) and 100 * noise <= 105 * least)
      else panic("the quietest is one of them")
  })

  expect chosen(noises.map(noise => noise.map(n => Int(n)))) == expected
}
