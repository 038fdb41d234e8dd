// The time of day, and the rushes of mail that come with it.
import ./city { Office }
import ./ticks

pub const ticks_per_hour = 10 * ticks.per_second
const first_hour = 7

// For two hours, much more mail than usual goes to one office, or comes from it.
pub table Rush    | hour: Int | office: Office | is_outgoing: Bool | news: Str {
  catch_is_in     | 4         | :fish_market   | true              | "The Fish Market sends out its prices."
  opening_bell    | 9         | :exchange      | false             | "Orders pour in to the Exchange."
  division        | 13        | :parliament    | true              | "Parliament summons its members."
  evening_edition | 17        | :gazette       | true              | "The Gazette's evening edition is out."
  curtain_call    | 21        | :opera         | false             | "Admirers write to the Opera."
}

// Minutes since the first midnight.
pub fn minutes(now: Int) -> Int { first_hour * 60 + now * 60 / ticks_per_hour }

fn hour(now: Int) -> Int { minutes(now) / 60 % 24 }

pub fn rush(now: Int) -> Rush? {
  Rush.all.first_where(rush => rush.hour <= hour(now) < rush.hour + 2)
}

// The clock moves ten minutes at a time, so that it can be read.
pub fn clock(now: Int) -> Text {
  "Day {minutes(now) / (24 * 60) + 1}, {hour(now).zero_pad(2)}:{minutes(now) % 60 / 10}0"
}

expect clock(0) == "Day 1, 07:00"
expect clock(4 * 60 * ticks.per_second) == "Day 2, 07:00"
expect clock(18 * ticks_per_hour - 1) == "Day 2, 00:50"

expect [1, 2, 3, 4].map(hours => rush(hours * ticks_per_hour) is some(:opening_bell))
  == [false, true, true, false]
