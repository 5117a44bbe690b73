# Notes

## Open questions
- **Should a filled order use up its borrow?** The spec releases a hold on a fill as on a cancel, so
  the shares become usable again. If a fill consumes them, the desk has to lower the approval.

## Rules that must always hold
1. An approval never counts once its expiry is at or before the current time.
2. Usable shares are never negative, and never more than the unexpired approvals.
3. I'm never granted a hold for more shares than are usable when I place it.
4. Releasing an order gives back exactly the shares that it held, and touches no other order. But a
   release never makes more usable than the unexpired approvals allow. With 100 approved and holds
   of 80 and 70, releasing the 80 leaves 30 usable, and not 80.
5. A hold lasts until someone releases it, through reloads, expiries and restarts.
6. Securities that match equally well are listed in ticker order.
7. Starting a picker never changes a holds file that exists, and never creates one unless I asked
   for that.
8. A holds file that's cut in the middle of a line is never used, and never overwritten.

## Other rules
- Holds are saved in a file, which the desk's pickers share.
- New holds are refused while the approval file is bad or missing, since it may have withdrawn an
  approval. The last good figures stay on the screen with a warning, and releases still work.
- Identical approval rows both count.
- Time is the computer's clock, even if it's set back, which can revive an expired approval.
- A hold is against a security's total, and not one lender. Held shares beyond the unexpired
  approvals are shown as "not covered".
- An order has one hold across all securities. It's released whole, by any trader.
- Tickers and order IDs are trimmed, in the holds file too, where a blank one counts as damage. Their
  case matters, since TpC and TPC are different securities. Ticker order is by character code.
- A search ignores case and accents, and its words all have to match the ticker or all match the
  name. The better of the two scores counts, and a whole ticker beats every other match. The ticker
  that's typed letter for letter is first, and other whole tickers match equally well. So typing TpC
  lists TpC first, and typing TPC or tpc lists TPC first.
- If a ticker's rows spell its issuer differently, the first is used.
- A security that has left the approval file is listed for as long as it has a hold. After a restart
  it has no issuer's name.
- One bad row or blank cell refuses the whole approval file. An approval may be for 0 shares, but a
  hold is for at least 1.
- A bad or missing file at the start ends the program with exit code 1, and so does `--new-holds` if
  the holds file exists. No holds file is created if the approval file is bad or missing.
- A holds file has to end with LF or CR LF, so an empty one is damaged too, and is said to be
  unfinished. The approval file needs no last line break.
- A hold or a release counts only once it's saved. Both are refused while the holds file is damaged
  or has gone, or if another picker keeps it busy for 3 seconds.
- A save that fails at its very end says that it can't save, though the change is in the file. The
  screen follows the file.
- The selected security and hold stay selected as others come and go. If the hold goes, the next one
  is selected, or else the last. If the security goes, the best match is.
- In the holds and approvals panels, an order ID or a lender that's too wide keeps its start and its
  end, with `…` between them. They share the room equally, and the end gets any odd column. A wide
  character is never split, and the column that it leaves stays empty.
- The outcome of a hold, a release or a reload is shown for 6 seconds from when it's known.
- The screen catches up with an expiry within a tenth of a second, and a hold is judged at the
  instant that it's placed. That's after any wait for another picker, by the approval file and the
  time as they are then.
