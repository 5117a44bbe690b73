# Notes

## Open questions
None.

## Rules that must always hold
1. An approval never counts once its expiry is at or before the current time.
2. Usable shares are the unexpired approvals less what's held and what's sold, or else 0. So they're
   never negative, and never more than the unexpired approvals.
3. I'm never granted a hold for more shares than are usable when I place it, or put it back.
4. Releasing an order gives back exactly the shares that it still holds, never sold ones, and
   touches no other order. But a release never makes more usable than the unexpired approvals allow.
   With 100 approved and holds of 80 and 70, releasing the 80 leaves 30 usable, and not 80.
5. A hold lasts until someone releases it or fills all of it, through reloads, expiries and
   restarts.
6. Securities that match equally well are listed in ticker order.
7. Starting a picker never changes a holds file that exists, and never creates one unless I asked
   for that.
8. A holds file that's cut in the middle of a line is never used, and never overwritten.
9. Recording a fill never changes how many shares are usable at that moment.
10. A filled share leaves its hold and enters the record together, exactly once, and stays there
    through crashes, restarts and other pickers' saves.
11. A fill never charges an expired approval, or more than an approval's room.
12. An undo puts back the whole hold or nothing, and never puts it back twice.
13. An undo never changes another hold or the record of fills.
14. A wait for a save never changes what my keys mean, but for the limit that README.md gives.
15. When the picker tells me that a hold, a fill, a release or an undo was refused or can't be
    saved, without "May have", it hasn't changed the holds file.

## Other rules
- A fill uses up its borrow, and isn't a release, though SPEC.md still calls it one.
- New holds and fills are refused while the approval file is bad or missing, since it may have
  withdrawn an approval. The last good figures stay on the screen with a warning, and releases still
  work.
- Identical approval rows both count.
- Time is the computer's clock, even if it's set back, which can revive an expired approval.
- A hold is against a security's total, and not one lender. The holds panel's "not covered" is held
  plus sold less approved, but no more than is held.
- An order has one hold across all securities. Any trader may fill some or all of it, or release all
  that's left. Once it has gone, its ID may be used again.
- A fill's shares are typed as for a hold. Blank means all that's held, and more is refused.
- If a hold has changed or gone since its fill form or its release question opened, nothing is
  filled or released. The dialog closes, and the message says which happened. After any other
  refusal, the fill form stays open. An equal hold that has taken the first one's place counts as
  changed, unless the release and the new hold both came between two reloads, with no fill.
- For a fill, a security's rows with the same lender and instant of expiry are one approval. Its
  room is its shares less all that's been charged to it, or 0. A lender's case matters.
- A fill takes the room of its security's unexpired approvals, earliest expiry first, and then by
  lender in order of character code. What it takes from each is one part, of at least 1 share.
- A fill with too little room is still recorded. The rest is a last part with no lender, which
  expires 24 hours after the fill. The outcome says how many shares were "not covered".
- A part counts as sold until the expiry that it was charged with, even if that approval is then
  cut, changed or withdrawn. It stays in the record after that.
- `--fills` prints a row for each part in the order recorded, with times in UTC, rounded down to the
  second. It doesn't read the approval file, and changes nothing. A missing or damaged holds file,
  or `--new-holds` with it, gives a message, no CSV and exit code 1.
- Typing is as quick with 100,000 fills on record as with none.
- Tickers and order IDs are trimmed, in the holds file too, where a blank one counts as damage.
  Their case matters, since TpC and TPC are different securities. Ticker order is by character code.
- A search ignores case and accents, and its words all have to match the ticker or all match the
  name. The better of the two scores counts, and a whole ticker beats every other match. The ticker
  that's typed letter for letter is first, and other whole tickers match equally well. So typing TpC
  lists TpC first, and typing TPC or tpc lists TPC first.
- If a ticker's rows spell its issuer differently, the first is used.
- A security that has left the approval file is listed for as long as it has a hold, and fills alone
  don't keep it listed. After a restart it has no issuer's name.
- One bad row or blank cell refuses the whole approval file. An approval may be for 0 shares, but a
  hold is for at least 1.
- A line break in an approval's ticker, issuer or lender is an LF or a CR anywhere in its cell, even
  at an end that would be trimmed. The message names the column, and the line where that row starts.
  The holds file may have them.
- A bad or missing file at the start ends the program with exit code 1, and so does `--new-holds` if
  the holds file exists. No holds file is created if the approval file is bad or missing.
- A holds file has to end with LF or CR LF, so an empty one is damaged too, and is said to be
  unfinished. The approval file needs no last line break.
- An undo is judged and saved as a new hold is, so whatever would refuse that refuses it. The
  message names the hold and says why, and the undo can be tried again. So a hold that wasn't
  covered when it was released can't be put back until there are shares for all of it.
- An undo leaves the search and the selected security as they are, and does nothing in a dialog. The
  key help shows it only while there's a release to undo. Otherwise it says "Nothing to undo."
- Only a later release in the same picker takes the place of the one to undo, and not if it's
  refused.
- A hold, a fill or a release counts only once it's saved. All are refused while the holds file is
  damaged or has gone, or if another picker keeps it busy for 3 seconds.
- A save that fails says "May have held", "filled", "released" or "restored", and then the reason,
  unless the picker can see that the file wasn't replaced. The screen follows the file. Such an undo
  is used up. Such a release becomes the one to undo only if its hold is then seen to have gone with
  no fill.
- The selected security and hold stay selected as others come and go. If the hold goes, the next one
  is selected, or else the last. If the security goes, the best match is.
- When the focus goes back to the search by itself, the search's text and the selection stay. The
  selected hold counts as gone if its order has no hold on that security any more, or if the
  security has left the list. One that has only changed its shares keeps the focus.
- In the holds and approvals panels, an order ID or a lender that's too wide keeps its start and its
  end, with `…` between them. They share the room equally, and the end gets any odd column. A wide
  character is never split, and the column that it leaves stays empty.
- The outcome of a hold, a fill, a release, an undo or a reload is shown for 6 seconds from when
  it's known.
- The screen catches up with an expiry within a tenth of a second, and a hold or a fill is judged at
  the instant that it's made. That's after any wait for another picker, by the approval file and the
  time as they are then.
