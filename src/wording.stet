// How numbers, times and refusals are written on the screen.
import ./book { Hold, Refusal, Total }

pub fn shares(count: Total) -> Text { "{count}".with_commas() }

pub fn hold(held: Hold) -> Text { "{shares(held.shares)} {held.ticker} for order {held.order}" }

pub fn refusal(reason: Refusal) -> Text {
  match reason {
    :already_held(held) => "There's already a hold of {hold(held)}."
    :too_few_usable(usable) => "Not enough shares: {shares(usable)} usable."
    :not_held => "That hold has already been released."
  }
}

// This rounds down, so that it never promises time that isn't there.
pub fn time_left(left: Duration) -> Text {
  seconds = left.ms() / 1000
  if left >= 48h { return "{seconds / 86_400}d" }
  if left >= 1h {
    return "{seconds / 3600}h {(seconds / 60 % 60).zero_pad(2)}m"
  }

  "{seconds / 60}m {(seconds % 60).zero_pad(2)}s"
}

expect shares(1_234_567) == "1,234,567"
expect time_left(999ms) == "0m 00s" and time_left(1h - 1ms) == "59m 59s"
expect time_left(1h) == "1h 00m" and time_left(71h) == "2d"
