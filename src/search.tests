import ./approval_file
import ./book { Hold }
import ./helpers/samples { at, book_of, header }

// Each line is a ticker and an issuer.
fn book_with(lines: [Str]) -> Book {
  book_of(header + lines.map(line => "{line},Elm,1,2027-01-07T16:00:00Z\n").join(""))
}

fn tickers(book: Book, typed: Str) -> Text {
  Search.new(typed).rank(book).map(id => book.securities.at(id).ticker).join(" ")
}

test "part of a ticker or a name finds it, whatever the case or accents" {
  book = book_with(["MSFT,Microsoft Corp.", "NSRGY,Nestlé SA", "AAPL,Apple Inc."])
  expect tickers(book, each("msf", "MICRO", "mcsft", " corp micro ")) == "MSFT"
  expect tickers(book, each("nestle", "NESTLÉ")) == "NSRGY"
  expect tickers(book, "zzz") == ""
}

test "a name is found by its own spelling, and by its plain letters" {
  book = book_with(["DNNGY,Ørsted", "EQNR,Equinor"])
  expect tickers(book, each("Ørsted", "ørsted", "orsted")) == "DNNGY"
}

test "any kind of space separates words, and is ignored at the ends" {
  space = each(" ", "\t", "\u{a0}", "\u{3000}")
  book = book_with(["AGM,Federal Agricultural", "F,Ford Motor"])
  expect tickers(book, "{space}F{space}") == "F AGM"
  expect tickers(book, "ford{space}motor") == "F"
}

test "with nothing typed, everything is listed in ticker order" {
  expect tickers(book_of(samples.approvals), each("", " ")) == "AAPL MSFT TSLA"
}

test "a better match comes first" {
  expect tickers(book_with(["AAA,Big Anchor Ink", "ZZZ,Bank One"]), "bank") == "ZZZ AAA"
}

test "a whole ticker comes first" {
  book = book_with(["AGM,Federal Agricultural", "FDX,FedEx", "F,Ford Motor"])
  expect tickers(book, "f") == "F AGM FDX"
}

test "a whole ticker comes first whatever its accents" {
  expect tickers(book_with(["AAA,Öb Bank", "ÖB,Zeta"]), each("ÖB", "öb", "ob")) == "ÖB AAA"
}

test "whole tickers that differ only in case are in ticker order" {
  book = book_with(["TpC,AT&T Series C", "TPC,Tutor Perini"])
  expect tickers(book, each("TPC", "tpc")) == "TPC TpC"
}

test "a ticker that's typed letter for letter comes before the other whole ones" {
  book = book_with(["TpC,AT&T Series C", "TPC,Tutor Perini", "OB,Outbrain", "ÖB,Zeta"])
  expect tickers(book, each("TpC", " TpC ")) == "TpC TPC"
  expect tickers(book, "ÖB") == "ÖB OB" and tickers(book, each("OB", "öb")) == "OB ÖB"
}

test "the better of the ticker's and the issuer's scores counts" {
  // BANKZ has the word in its ticker and ZBXAXNXK in its name, and each scatters it in the other.
  book = book_with(["AAA,Big Anchor Ink", "BANKZ,Abracadabra Trunk", "ZBXAXNXK,Bank One"])
  expect tickers(book, "bank") == "BANKZ ZBXAXNXK AAA"
}

test "the words all have to match the ticker, or all match the name" {
  book = book_with(["XOM,Mobil Corp."])
  expect tickers(book, each("xo", "m x", "corp mobil")) == "XOM"
  expect tickers(book, each("xo mobil", "mobil zzz")) == ""
}

test "equal matches are in ticker order, whatever their lengths or places in the file" {
  book = book_with(["Z,Bank Z", "AAAAA,Bank of a Much Longer Name", "MM,Bank MM"])
  expect tickers(book, "bank") == "AAAAA MM Z"
}

test "a slash makes no difference to the rank" {
  book = book_with(["NVS,Novo Systems", "NVO,Novo Nordisk A/S", "BRK/B,Berkshire"])
  expect tickers(book, "novo") == "NVO NVS" and tickers(book, "brk/b") == "BRK/B"
}

test "a security that has left the file is listed only while it has a hold" {
  var book = book_of(samples.approvals)
  book.place(Hold { order: "A", ticker: "TSLA", shares: 1 }, at("10:00:00"))
  book.replace_approvals(approval_file.parse(header))
  expect tickers(book, "") == "TSLA"
  _ = book.release("A")
  expect tickers(book, "") == ""
}

type Letter = a | b | c

test "the order of the file never changes the ranking" (
  names: List<List<Letter>>,
  typed: List<Letter>,
) {
  lines = List.filled_by(names.size, i => "T{i},X{names[i].map(it => "{it.name}").join("")}")
  text = typed.first_items(3).map(it => "{it.name}").join("")
  expect tickers(book_with(lines.map(it => it[..])), text)
    == tickers(book_with(lines.reversed().map(it => it[..])), text)
}
