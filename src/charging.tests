import ./book { Shares }
import ./helpers/samples { at }

fn tesla_fill(shares: HeldShares) -> Fill {
  Fill { time: at("10:00:00"), order: "A", ticker: "TSLA", shares }
}

fn approval(lender: Symbol, shares: Shares, expires: Str) -> Approval {
  Approval { lender, shares, expires: at(expires) }
}

fn summary(parts: [Part]) -> Text {
  parts.map(it => "{it.shares} {it.lender else "uncovered"}").join(", ")
}

test "the earliest expiry is charged first, and then lenders by character code" {
  approvals = [
    approval("elm", 1, "16:00:00"),
    approval("Émeraude", 1, "16:00:00"),
    approval("North", 1, "16:00:00"),
    approval("Zinc", 1, "15:59:59.999999"),
    approval("Elm", 1, "16:00:00"),
  ]
  expect summary(charge(tesla_fill(5), approvals, []))
    == "1 Zinc, 1 Elm, 1 North, 1 elm, 1 Émeraude"
}

test "an approval that has just expired, or has no room, gets no part" {
  approvals = [
    approval("Ash", 900, "10:00:00"),
    approval("Birch", 0, "12:00:00"),
    approval("Cedar", 50, "12:00:00"),
    approval("North", 100, "16:00:00"),
  ]
  earlier = [tesla_fill(80).part(80, "Cedar", at("12:00:00"))]
  expect charge(tesla_fill(150), approvals, earlier) == [
    tesla_fill(150).part(100, "North", at("16:00:00")),
    tesla_fill(150).part(50, none, at("10:00:00") + 24h),
  ]
}

test "the largest rows of one lender make one part" {
  largest = approval("Elm", Int.max_value(), "16:00:00")
  expect summary(charge(tesla_fill(Int.max_value()), [largest, largest], []))
    == "9223372036854775807 Elm"
}

// There are few lenders and times, so that random rows and parts often meet.
type Few = Int where 0 <= it <= 2
type Count = Int where 1 <= it <= 6
data Row { lender: Few, shares: Count, hour: Few }
data Earlier { row: Row, is_tesla: Bool, has_lender: Bool }

// Charges one share at a time, each to the unexpired approval with room that expires first, and
// then has the first lender. A share that none has room for is uncovered for 24 hours.
fn charge_slowly(shares: Int, rows: [Row], earlier: [Earlier]) -> List<Part> {
  var charged = earlier.filter(it => it.is_tesla and it.has_lender).map(it => it.row)
  var parts = List<Part>()
  for _ in 0..shares {
    with_room = rows.filter(row => row.hour > 0 and total(rows, row) > total(charged, row))
    var next = tesla_fill(1).part(1, none, at("10:00:00") + 24h)
    if with_room.min_by(it => (it.hour, it.lender)) is some(row) {
      charged.push(Row { ..row, shares: 1 })
      next = tesla_fill(1).part(1, "L{row.lender}", at("1{row.hour}:00:00"))
    }

    if parts.last() is some(last) and (last.lender, last.expires) == (next.lender, next.expires) {
      parts[parts.size - 1].shares += 1
    } else {
      parts.push(next)
    }
  }

  parts
}

fn total(rows: [Row], like: Row) -> Int {
  rows.filter(it => (it.lender, it.hour) == (like.lender, like.hour)).sum(it => it.shares)
}

test "a fill is charged as if one share at a time" (
  size: Count,
  rows: List<Row>,
  earlier: List<Earlier>,
) {
  approvals = rows.map(it => approval("L{it.lender}", it.shares, "1{it.hour}:00:00"))
  parts = earlier.map(it => Part {
    time: at("09:00:00"),
    order: "B",
    ticker: if it.is_tesla { "TSLA" } else { "F" },
    shares: it.row.shares,
    lender: if it.has_lender { "L{it.row.lender}" } else { none },
    expires: at("1{it.row.hour}:00:00"),
  })

  shares = size * size
  expect charge(tesla_fill(shares), approvals, parts) == charge_slowly(shares, rows, earlier)
}
