import ./approval_file
import ./samples { at, book_of, header, id_of }

test "an approval stops counting at the instant that it expires" {
  book = book_of(samples.approvals)
  apple = id_of(book, "AAPL")
  expect book.approved(apple, at("12:00:00") - 1us) == 7000
  expect book.approved(apple, at("12:00:00")) == 5000
  expect book.approved(apple, at("16:00:00")) == 0
}

test "approvals are listed by expiry, under the issuer's first spelling" {
  book = book_of(samples.approvals)
  apple = id_of(book, "AAPL")
  expect book.approvals_of(apple).map(it => it.lender) == ["Harbor Trust", "Northbank"]
  expect book.securities.at(apple).issuer == "Apple Inc."
}

test "a reload replaces the approvals and the names, and keeps the ids" {
  var book = book_of(samples.approvals)
  (apple, tesla) = (id_of(book, "AAPL"), id_of(book, "TSLA"))
  book.replace_approvals(approval_file.parse("{header}AAPL,Apple,Elm,10,2027-01-08T00:00:00Z"))
  expect book.approved(apple, at("10:00:00")) == 10 and book.approved(tesla, at("10:00:00")) == 0
  expect book.securities.at(apple).issuer == "Apple"
}

test "the largest approvals, with the latest expiry, add up exactly" {
  row = "X,X Corp.,Elm,9223372036854775807,9999-12-31T23:59:59Z\n"
  book = book_of(header + row + row)
  expect "{book.approved(id_of(book, "X"), at("10:00:00"))}" == "18446744073709551614"
}
