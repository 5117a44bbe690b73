// Ranks securities by how well their tickers or issuers match what the trader has typed.
import idmap { Id }
import text_search
import unicode
import extra/fuzzy
import ./book { Book, Security }

// `exact` is what was typed, and `folded` is that in lower case and without accents.
pub type Search { exact: Text, folded: Text, query: fuzzy.Query }

// How well a security matches. Higher is better.
type Quality = (Int, Int)

data Match { id: Id<Security>, quality: Quality, ticker: Text }

pub fn Search.new(text: Str) -> Search {
  claim result.exact == unicode.trim(text)

  // Tickers are typed in capitals, which fuzzy would take as a wish to match case.
  typed = unicode.lower(unicode.words(text).join(" "))
  Search {
    exact: unicode.trim(text),
    folded: text_search.fold(typed),
    query: fuzzy.query(without_slashes(typed)),
  }
}

// fuzzy favors what follows a slash, as in a path, which would rank "Novo Nordisk A/S" too low.
fn without_slashes(text: Str) -> Text { text.replace("/", " ") }

fn Search.score(self, name: Str) -> Int? { @query.score(without_slashes(name)) }

// Returns the better of the ticker's and the issuer's scores, or none if neither matches. A whole
// ticker beats any score, since F scores no better on "F" than on every name that starts with one.
// It has no score of its own, since fuzzy would put TpC above TPC. The ticker that was typed letter
// for letter beats even that, since those two are different securities.
fn Search.quality(self, security: Security) -> Quality? {
  spec scores = [@score(security.ticker), @score(security.issuer)]
  claim (result is none) == (security.ticker != @exact and scores.all(it => it is none))
  claim if result is some((tier, best)) {
    if security.ticker == @exact {
      (tier, best) == (2, 0)
    } else if text_search.fold(security.ticker) == @folded {
      (tier, best) == (1, 0)
    } else {
      tier == 0 and scores.has(some(best)) and every it in scores { (it else best) <= best }
    }
  }

  if security.ticker == @exact { return (2, 0) }

  by_ticker = @score(security.ticker)
  by_issuer = @score(security.issuer)
  score = if by_ticker is some(a) and by_issuer is some(b) {
    max(a, b)
  } else {
    try (by_ticker else by_issuer)
  }

  if text_search.fold(security.ticker) == @folded { (1, 0) } else { (0, score) }
}

// Returns the byte offsets of the characters that match in a ticker or an issuer's name.
pub fn Search.offsets(self, name: Str) -> List<Size> { @query.match_offsets(without_slashes(name)) }

// Returns the listed securities that match, with the best first. fuzzy's own ranking won't do,
// since it breaks a tie by length.
pub fn Search.rank(self, book: Book) -> List<Id<Security>> {
  claim every id: Id<Security> {
    result.has(id)
      == (book.securities.get(id) is some(it) and book.is_listed(id) and @quality(it) is not none)
  }

  // Enter acts on the first, so a trader who types a ticker exactly has to get that security.
  claim if book.securities.find(@exact) is some(id) and book.is_listed(id) { result.first() == id }

  claim every j in 0..result.size {
    every i in 0..j {
      (earlier, later) = (book.securities.at(result[i]), book.securities.at(result[j]))
      @quality(earlier) is some(a)
        and @quality(later) is some(b)
        and a >= b
        and (a != b or earlier.ticker < later.ticker)
    }
  }

  var matches = List<Match>()
  ids = book.securities.by_id.ids()
  for at, id in ids {
    invariant every it in matches { @describes(book, it) }
    invariant every j in 0..matches.size {
      ids[..at].has(matches[j].id) and every i in 0..j { matches[i].id != matches[j].id }
    }

    invariant every done in ids[..at] {
      if book.is_listed(done) and @quality(book.securities.at(done)) is not none {
        any it in matches { it.id == done }
      }
    }

    if not book.is_listed(id) { continue }
    security = book.securities.at(id)
    quality = @quality(security) else continue
    matches.push(Match { id, quality, ticker: security.ticker })
  }

  matches.sort_by(it => (-it.quality.0, -it.quality.1, it.ticker[..]))
  prove every it in matches { @describes(book, it) }
  matches.map(it => it.id)
}

spec fn Search.describes(self, book: Book, found: Match) -> Bool {
  book.securities.get(found.id) is some(security)
    and book.is_listed(found.id)
    and security.ticker == found.ticker
    and @quality(security) == found.quality
}
