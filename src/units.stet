// Amounts as the player reads them.

// Such as 4:05, or 1:32:00 from an hour on.
pub fn clock(seconds: Int) -> Text {
  (hours, minutes, rest) = (seconds / 3600, seconds / 60 % 60, (seconds % 60).zero_pad(2))
  if hours > 0 { "{hours}:{minutes.zero_pad(2)}:{rest}" } else { "{minutes}:{rest}" }
}

expect clock(0) == "0:00" and clock(3599) == "59:59" and clock(3605) == "1:00:05"

// A whole number of tenths or hundredths, with its point put back.
pub fn decimal(amount: Int, places: Int) -> Text {
  require 1 <= places <= 2

  one = 10.pow(places)
  sign = if amount < 0 { "-" } else { "" }
  "{sign}{amount.abs() / one}.{(amount.abs() % one).zero_pad(places)}"
}

expect decimal(105, 2) == "1.05" and decimal(-3, 1) == "-0.3" and decimal(0, 1) == "0.0"

pub fn distance(meters: F64) -> Text { "{meters.to_fixed(if meters < 100.0 { 1 } else { 0 })} m" }

expect distance(12.34) == "12.3 m" and distance(123.4) == "123 m"

// To the nearest tenth. A speed that goes with the closing speed needs `docking.speed_mm` instead.
pub fn speed(meters_per_second: F64) -> Text { "{(meters_per_second * 100.0).to_fixed(1)} cm/s" }

expect speed(0.0512) == "5.1 cm/s"
