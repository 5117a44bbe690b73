// The record of fills, and how many of each security's shares count as sold.
import ./book { HeldShares, Symbol, Total }

// What a fill took from one approval. With no lender, it's what no approval had room for.
pub data Part {
  time: Moment,
  order: Symbol,
  ticker: Symbol,
  shares: HeldShares,
  lender: Symbol?,
  expires: Moment,
}

pub spec fn sold_in(parts: [Part], ticker: Text, now: Moment) -> Int {
  claim result >= 0

  parts.sum(it => if it.ticker == ticker and not it.expires <= now { it.shares } else { 0 })
}

// The screen asks what's sold many times for each key, so that mustn't take a pass over the parts.
pub type Record { pub readonly parts: List<Part>, by_ticker: Map<Text, Sales> }
  claim every ticker: Text {
    every now: Moment { @indexed(ticker, now) == sold_in(@parts, ticker, now) }
  }

spec fn Record.indexed(self, ticker: Text, now: Moment) -> Int {
  if @by_ticker.get(ticker) is some(it) { unexpired_in(it.sales, now) } else { 0 }
}

pub fn Record.new(take parts: List<Part>) -> Record {
  claim result.parts == parts

  var grouped = Map<Text, List<Sale>>()
  for at, part in parts {
    invariant every ticker: Text {
      every now: Moment {
        unexpired_in(grouped.get(ticker) else [], now) == sold_in(parts[..at], ticker, now)
      }
    }

    grouped.get_or_insert(part.ticker, []).push(Sale { shares: part.shares, expires: part.expires })
  }

  var by_ticker = Map<Text, Sales>()
  for ticker, sales in grouped {
    invariant every other: Text {
      by_ticker.has(other) == (grouped.has(other) and not _rest.has(other))
    }

    invariant every other: Text {
      every now: Moment {
        if by_ticker.get(other) is some(it) {
          unexpired_in(it.sales, now) == sold_in(parts, other, now)
        }
      }
    }

    by_ticker[ticker] = Sales.new(sales)
  }

  Record { parts, by_ticker }
}

// Returns the total of the ticker's unexpired parts.
pub fn Record.sold(self, ticker: Str, now: Moment) -> Total {
  claim result == sold_in(@parts, ticker, now)

  if @by_ticker.get(ticker) is some(sales) { sales.unexpired(now) } else { 0 }
}

data Sale { shares: HeldShares, expires: Moment }

spec fn unexpired_in(sales: [Sale], now: Moment) -> Int {
  sales.sum(it => if it.expires <= now { 0 } else { it.shares })
}

// One security's sales, earliest expiry first. `totals[i]` is the shares in the first i of them.
// Expired ones are kept, since the clock may be set back.
type Sales { sales: List<Sale>, totals: List<Total> }
  claim every j in 0..@sales.size {
    every i in 0..j { @sales[i].expires <= @sales[j].expires }
  }
  claim @totals.size == @sales.size + 1
    and every i in 0..@totals.size { @totals[i] == @sales[..i].sum(it => it.shares) }

fn Sales.new(unsorted: [Sale]) -> Sales {
  claim every now: Moment {
    unexpired_in(result.sales, now) == unexpired_in(unsorted, now)
  }

  sales = unsorted.sorted_by(it => it.expires)
  var totals: List<Total> = [0]
  for at, sale in sales { totals.push(totals[at] + sale.shares) }

  Sales { sales, totals }
}

fn Sales.unexpired(self, now: Moment) -> Total {
  claim result == unexpired_in(@sales, now)

  expired = @sales.partition_point(it => it.expires <= now)
  @totals[@sales.size] - @totals[expired]
}
