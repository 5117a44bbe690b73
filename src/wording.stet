// How numbers, names, times and refusals are written on the screen.
import unicode
import extra/tui
import ./book { Hold, Refusal, Shares, Total }

pub fn shares(count: Total) -> Text { "{count}".with_commas() }

pub fn hold(held: Hold) -> Text { "{shares(held.shares)} {held.ticker} for order {held.order}" }

pub fn fill(filled: Hold, uncovered: Shares) -> Text {
  "Filled {hold(filled)}.{if uncovered > 0 { " {shares(uncovered)} not covered." } else { "" }}"
}

// Says that a change may be in the file, though its save failed. `verb` is such as "filled".
pub fn may_have(verb: Str, changed: Hold, reason: Str) -> Text {
  "May have {verb} {hold(changed)}, so check the holds. {reason}"
}

pub fn refusal(reason: Refusal) -> Text {
  match reason {
    :already_held(held) => "There's already a hold of {hold(held)}."
    :too_few_usable(usable) => "Not enough shares: {shares(usable)} usable."
    :too_few_held(held) => "Too many shares: only {shares(held)} held."
    :not_held => "That hold has gone. It has already been released or filled."
    :changed(held) => "That hold has changed since you chose it. It's now {hold(held)}."
  }
}

// Cuts the middle out of a name that's too wide, since similar names often differ only at the end.
// The start and the end share the room, and the end gets any odd column.
pub fn shortened(name: Str, columns: Size) -> Text {
  if tui.display_width(name) <= columns { return name }

  start = tui.truncate(name, (columns + 1) / 2)  // This ends in the ellipsis.
  max_width = tui.display_width(start) + columns / 2
  var end_at = name.size
  while end_at > 0 {
    // The end is measured in its place, since a tab's width depends on what's before it.
    earlier = unicode.grapheme_start(name, end_at - 1)
    if tui.display_width(start + name[earlier..]) > max_width { break }
    end_at = earlier
  }

  start + name[end_at..]
}

// This rounds down, so that it never promises time that isn't there.
pub fn time_left(left: Duration) -> Text {
  seconds = left.ms() / 1000
  if left >= 48h { return "{seconds / 86_400}d" }
  if left >= 1h {
    return "{seconds / 3600}h {(seconds / 60 % 60).zero_pad(2)}m"
  }

  "{seconds / 60}m {(seconds % 60).zero_pad(2)}s"
}

expect shares(1_234_567) == "1,234,567"
expect time_left(999ms) == "0m 00s" and time_left(1h - 1ms) == "59m 59s"
expect time_left(1h) == "1h 00m" and time_left(71h) == "2d"

expect [0, 1, 2, 3, 4, 5].map(it => shortened("abcde", it))
  == ["", "…", "…e", "a…e", "a…de", "abcde"]

expect shortened("株式会社三井", 8) == "株…三井" and shortened("ab cd ef", 7) == "ab … ef"

test "a shortened name fits, and is whole if it can be" (name: Text, columns: u8) {
  shown = shortened(name, columns)
  expect tui.display_width(shown) <= columns
  expect (shown == name) == (tui.display_width(name) <= columns)
}
