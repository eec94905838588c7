// The text that the commands print.
import unicode
import ./advice { Choice }
import ./area { Area }
import ./defects { Defect }
import ./frame { Channel, Mode, Sensitivity }
import ./measurement { Measurement }
import ./noise_floor { larger_bound }
import ./screen { Fault }
import ./sums { PairSums }
import ./transfer { Curve, Fate, Figures }

const too_few = "too few valid exposures"

pub fn sums_csv(totals: PairSums) -> Text {
  var text = "channel,pixels,first,second,squared_differences,products,at_white,at_zero\n"
  for channel in Channel.all {
    row = totals.of_channel(channel)
    text.add("{channel.label},{row.pixels},{row.first},{row.second},{row.squared_differences},")
    text.add("{row.products},{row.at_white},{row.at_zero}\n")
  }

  text
}

// This is a list that --defects reads.
pub fn defect_lines(found: [Defect]) -> Text {
  var text = ""
  for defect in found {
    text.add("{defect.pixel.x},{defect.pixel.y},{defect.kind.name}\n")
  }

  text
}

// The report's heading, which it only has if a region or a list was given.
pub fn area_line(area: Area) -> Text? {
  "Region {try area.region}; listed pixels left out: {area.listed_count()}\n"
}

// One setting's figures, with a row for each channel.
pub fn figures_table(measured: Measurement) -> Text {
  var rows: List<List<Text>> = [
    ["", "gain", "noise", "noise", "DSNU", "PRNU", "usable", "usable", "range", "fitted", "limit"],
    ["", "DN/e-", "DN", "e-", "e-", "%", "DN", "e-", "stops"],
  ]

  for channel in Channel.all { rows.push(figures_row(channel, measured.curve(channel))) }

  "{measured.sensitivity.label()}\n{number_table(rows)}{left_out_line(measured)}"
}

fn figures_row(channel: Channel, curve: Curve) -> List<Text> {
  claim if curve.figures is some(figures) {
    result.size == 11 and shows_noise(result[1..9], figures)
  }

  var row: List<Text> = [channel.label]
  row.append(curve.figures.map(figure_cells) else List.filled(8, "-"))
  row.push("{curve.fates.count(fate => fate is :fitted)}/{curve.fates.size}")
  row.push(curve.figures.map(limit_text) else too_few)
  row
}

// Whether the noise and the range are shown as they were measured, or else as bounds from half a
// step.
spec fn shows_noise(cells: [Text], figures: Figures) -> Bool {
  [_, noise, electrons, dsnu, _, _, _, range] = cells else return false
  stops = figures.counted_stops(figures.limit.signal).to_fixed(2)
  if figures.floor.is_measurable() {
    noise == figures.floor.raw_noise().to_fixed(2)
      and electrons == (figures.floor.raw_noise() / figures.gain()).to_fixed(2)
      and range == stops
  } else {
    noise == "<{figures.floor.half_step().to_fixed(2)}"
      and electrons.starts_with("<")
      and dsnu == "-"
      and range == ">{stops}"
  }
}

fn figure_cells(figures: Figures) -> List<Text> {
  claim shows_noise(result, figures)

  readings(figures).map(reading => match reading {
    :measured(number) => number
    :under(number) => "<{number}"
    :over(number) => ">{number}"
    :unknown => "-"
  })
}

// A figure that has been rounded for print, and whether it's only a bound.
type Reading = measured(Text) | under(Text) | over(Text) | unknown

// A channel's eight figures, in the order of their columns.
fn readings(figures: Figures) -> List<Reading> {
  gain = figures.gain()
  is_bound = figures.floor.bound() is not none
  noise = figures.floor.dn().to_fixed(2)
  electrons = (figures.floor.dn() / gain).to_fixed(2)
  stops = figures.dynamic_range().to_fixed(2)
  [
    :measured(gain.to_fixed(4)),
    if is_bound { :under(noise) } else { :measured(noise) },
    if is_bound { :under(electrons) } else { :measured(electrons) },
    if is_bound {
      :unknown
    } else {
      :measured((figures.floor.offset_variation() / gain).to_fixed(2))
    },
    :measured((100.0 * figures.response_variation()).to_fixed(2)),
    :measured(figures.limit.signal.to_fixed(0)),
    :measured((figures.limit.signal / gain).to_fixed(0)),
    if is_bound { :over(stops) } else { :measured(stops) },
  ]
}

fn limit_text(figures: Figures) -> Text {
  (low, high) = (figures.limit.at_least.to_fixed(0), figures.limit.at_most.to_fixed(0))
  match figures.limit.ending {
    :bends => "bends in {low}-{high} DN"
    :clips => "clips in {low}-{high} DN"
    :not_reached => "not reached by {low} DN"
  }
}

// The report's figures for a spreadsheet, with a row for each channel of each setting.
pub fn figures_csv(measurements: [Measurement], choices: [Choice]) -> Text {
  var text = "iso,mode,channel,gain_dn_per_e,noise_dn,noise_e,dsnu_e,prnu_percent,"
  text.add("usable_dn,usable_e,range_stops,recommended,note\n")
  chosen = chosen_settings(choices)
  for measured in measurements {
    is_chosen = chosen.has(measured.sensitivity)
    for channel in Channel.all {
      row = csv_row(measured.sensitivity, channel, measured.curve(channel), is_chosen)
      text.add("{row.join(",")}\n")
    }
  }

  text
}

fn chosen_settings(choices: [Choice]) -> Set<Sensitivity> {
  claim every setting: Sensitivity {
    result.has(setting) == any choice in choices {
      choice.iso == setting.iso and choice.pick is some(pick) and pick.mode == setting.mode
    }
  }

  var chosen = Set<Sensitivity>()
  for choice in choices {
    if choice.pick is some(pick) { chosen.add(Sensitivity { iso: choice.iso, mode: pick.mode }) }
  }

  chosen
}

fn csv_row(setting: Sensitivity, channel: Channel, curve: Curve, is_chosen: Bool) -> List<Text> {
  claim result.size == 13
  claim result[0] == "{setting.iso}", result[1] == setting.mode.name, result[2] == channel.label
  claim result[11] == if is_chosen { "yes" } else { "no" }

  var row: List<Text> = ["{setting.iso}", setting.mode.name, channel.label]
  row.append(curve.figures.map(csv_cells) else List.filled(8, ""))
  row.push(if is_chosen { "yes" } else { "no" })
  row.push(curve.figures.map(csv_note) else too_few)
  row
}

// Each figure's cell is the report's, or else empty. It's empty just if the channel has no figures,
// or if it's one of the four that a noise floor under half its step leaves unmeasured.
pub proof fn csv_agrees_with_report(
  setting: Sensitivity,
  channel: Channel,
  curve: Curve,
  is_chosen: Bool,
) {
  claim every at in 0..8 {
    is_measured =
      curve.figures is some(figures) and (figures.floor.is_measurable() or at is not 1 | 2 | 3 | 7)
    csv_row(setting, channel, curve, is_chosen)[3 + at]
      == if is_measured { figures_row(channel, curve)[1 + at] } else { "" }
  }
}

// A bound would be charted as if it had been measured, so it only goes in the note.
fn csv_cells(figures: Figures) -> List<Text> {
  readings(figures).map(reading => if reading is :measured(number) { number } else { "" })
}

fn csv_note(figures: Figures) -> Text {
  limit = limit_text(figures)
  [_, :under(noise), :under(electrons), _, _, _, _, :over(stops)] =
    readings(figures) else return limit
  "{limit}. Noise is under {noise} DN ({electrons} e-) and range is over {stops} stops."
}

// Counts the exposures that something was wrong with, in any channel. Being near or past the limit
// isn't wrong, since that's how it's found.
fn left_out_line(measured: Measurement) -> Text {
  var by_reason = Map<Text, Set<Int>>()
  for channel in Channel.all {
    for at, fate in measured.curve(channel).fates {
      if fate is :fitted | :near_limit | :past_limit { continue }
      by_reason.get_or_insert(fate_text(fate), Set()).add(at)
    }
  }

  if by_reason.is_empty() { return "" }
  "Left out of one or more channels: {by_reason.map((reason, places) => "{reason} ({places.size})").join(", ")}\n"
}

// Each exposure's point on each channel's curve, and what became of it.
pub fn exposures_table(measured: Measurement) -> Text {
  var rows: List<List<Text>> = [["", "time us", "signal DN", "noise DN", "outcome"]]
  for channel in Channel.all {
    Curve { points, fates, .. } = measured.curve(channel)
    for at, one in measured.exposures {
      point = points[at]
      signal = point.map(found => found.signal().to_fixed(1)) else "-"
      noise = point.map(found => found.lit.random_variance().sqrt().to_fixed(2)) else "-"
      rows.push([channel.label, "{one.micros}", signal, noise, fate_text(fates[at])])
    }
  }

  number_table(rows)
}

fn fate_text(fate: Fate) -> Text {
  match fate {
    :fitted => "fitted"
    :odd_noise => "noise off the trend"
    :near_limit => "linear, but near the limit"
    :past_limit => "past the linear limit"
    :off_line => "signal off the line"
    :omitted(:no_lit_pair) => "no lit pair"
    :omitted(:no_dark_pair) => "no dark pair"
    :omitted(:lit(fault)) => fault_text(fault)
    :omitted(:dark(fault)) => "{fault_text(fault)} in the dark pair"
  }
}

table fault_text(fault: Fault) -> Str {
  :mismatched       => "mismatched lighting"
  :clipped_at_white => "clipped at white"
  :clipped_at_zero  => "clipped at zero"
  :no_noise         => "no random noise"
  :too_dim          => "too dim"
  :extra_noise      => "extra noise"
}

pub fn recommendation(choices: [Choice]) -> Text {
  var text = "Recommendation\n", current: Mode? = none
  for choice in choices {
    text.add("ISO {choice.iso}: {choice_text(choice, current)}{noise_note(choice)}\n")
    if choice.pick is some(pick) { current = pick.mode }
  }

  text
}

fn choice_text(choice: Choice, current: Mode?) -> Text {
  pick = choice.pick else return "no mode has enough valid exposures."
  action = if current is none {
    "use"
  } else if current == pick.mode {
    "stay in"
  } else {
    "switch to"
  }

  start = "{action} {pick.mode.name} gain, with {pick.stops.to_fixed(2)} stops"
  rival = choice.rival else return "{start}. The other mode has too few valid exposures to compare."
  caution = if choice.is_close() { " More exposures near the limit could change that." } else { "" }
  "{start} against {rival.stops.to_fixed(2)}.{caution}"
}

fn noise_note(choice: Choice) -> Text {
  claim result.is_empty()
    == not ((choice.pick is some(pick) and pick.noise_bound is not none)
      or (choice.rival is some(rival) and rival.noise_bound is not none))

  bound = larger_bound(choice.pick?.noise_bound, choice.rival?.noise_bound) else return ""
  " Noise under {bound.dn()} DN was counted as {bound.dn()}."
}

// The first and last columns are words, and those between are numbers.
fn number_table(rows: [List<Text>]) -> Text {
  var alignments = List.filled(rows[0].size - 1, unicode.Align.right)
  alignments[0] = :left
  unicode.format_table(rows, alignments)
}
