// The text that the commands print.
import ./frame { Channel }
import ./sums { PairSums }

pub fn sums_csv(totals: PairSums) -> Text {
  var text = "channel,pixels,first,second,squared_differences,products,at_white,at_zero\n"
  for channel in Channel.all {
    row = totals.of_channel(channel)
    text.add("{channel.label},{row.pixels},{row.first},{row.second},{row.squared_differences},")
    text.add("{row.products},{row.at_white},{row.at_zero}\n")
  }

  text
}
