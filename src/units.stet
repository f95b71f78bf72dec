// Amounts as the player reads them.

// Such as 4:05, or 1:32:00 from an hour on.
pub fn clock(seconds: Int) -> Text {
  (hours, minutes, rest) = (seconds / 3600, seconds / 60 % 60, (seconds % 60).zero_pad(2))
  if hours > 0 { "{hours}:{minutes.zero_pad(2)}:{rest}" } else { "{minutes}:{rest}" }
}

expect clock(0) == "0:00" and clock(3599) == "59:59" and clock(3605) == "1:00:05"
