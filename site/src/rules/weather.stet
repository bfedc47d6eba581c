// The seasons and their weather. It's the same in every game, so that a plan can be relied on.

pub const season_count = 24

// The number of seasons that have passed.
pub type Season = Int where 0 <= it <= season_count

// `supply` is the loads of sand that come ashore, and `force` is how many cliffs can be cut.
pub table Weather | title: Str | supply: u8 | force: u8 {
  calm            | "Calm"     | 4          | 0
  squall          | "Squall"   | 3          | 1
  gale            | "Gale"     | 2          | 2
  tempest         | "Tempest"  | 1          | 3
}

pub table Quarter | title: Str {
  spring          | "Spring"
  summer          | "Summer"
  autumn          | "Autumn"
  winter          | "Winter"
}

const almanac: [[Weather; 4]; 6] = [
  [:squall, :calm, :gale, :tempest],
  [:squall, :calm, :gale, :tempest],
  [:gale, :calm, :gale, :tempest],
  [:squall, :calm, :tempest, :tempest],
  [:gale, :squall, :gale, :tempest],
  [:gale, :calm, :tempest, :tempest],
]

pub fn weather_in(season: Season) -> Weather {
  require season < season_count

  almanac[season / 4][season % 4]
}

pub fn quarter_of(season: Season) -> Quarter { Quarter.all[season % 4] }

pub fn season_name(season: Season) -> Text { "{quarter_of(season).title}, year {season / 4 + 1}" }

expect season_name(0) == "Spring, year 1" and season_name(23) == "Winter, year 6"
expect weather_in(1) == :calm and weather_in(14) == :tempest
