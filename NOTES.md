# Notes

## Open questions
None.

## Rules that must always hold
1. An approval never counts once its expiry is at or before the current time.
2. Usable shares are the unexpired approvals less what's held and what's sold, or else 0. So they're
   never negative, and never more than the unexpired approvals.
3. I'm never granted a hold for more shares than are usable when I place it, or put it back.
4. Releasing an order gives back exactly the shares that it still holds, never sold ones, and
   touches no other order. But a release never makes more usable than the unexpired approvals allow.
   With 100 approved and holds of 80 and 70, releasing the 80 leaves 30 usable, and not 80.
5. A hold lasts until someone releases it or fills all of it, through reloads, expiries and
   restarts.
6. Securities that match equally well are listed in ticker order.
7. Starting a picker never changes a holds file that exists, and never creates one unless I asked
   for that.
8. A holds file that's cut in the middle of a line is never used, and never overwritten.
9. Recording a fill never changes how many shares are usable at that moment.
10. A filled share leaves its hold and enters the record together, exactly once, and stays there
    through crashes, restarts and other pickers' saves.
11. A fill never charges an expired approval, or more than an approval's room.
12. An undo puts back the whole hold or nothing, and never puts it back twice.
13. An undo never changes another hold or the record of fills.
14. A wait for a save never changes what my keys mean, but for the two limits that README.md gives.
15. When the picker tells me that a hold, a fill, a release or an undo was refused or can't be
    saved, without "May have", it hasn't changed the holds file, but for the limit that README.md
    gives.

## Other rules

### Holds, fills, releases and undos
- An order has one hold across all securities, of at least 1 share, against a security's total and
  not one lender. Any trader may fill or release it. Once it has gone, its ID may be used again.
- Shares are typed as digits, with any commas in their usual places. A fill of more than is held is
  refused.
- A change counts only once it's saved. It's judged at the instant that it's made, after any wait
  for another picker, by the files and the time as they are then. The first of these refuses it:
  1. The holds file is damaged or has gone, or another picker keeps it busy for 3 seconds.
  2. For a fill or a release, its hold has changed or gone since the dialog opened. An equal hold
     that has taken its place counts as changed, unless the release and the new hold both came
     between two reloads, with no fill.
  3. For all but a release, the approval file is bad or missing, since it may have withdrawn an
     approval.
  4. For a hold or an undo, its order has a hold already.
  5. There are too few shares.
- A refused form stays open and says why, unless its hold has changed or gone. Then it closes, as
  the release question always does, and the message says which happened.
- A release that fails leaves the earlier one to undo. One that may have been saved takes its place
  only if its hold is then seen to have gone with no fill.
- A fill uses up its borrow, and isn't a release, though SPEC.md still calls it one.
- For a fill, a security's rows with the same lender and instant of expiry are one approval, and a
  lender's case matters. Its room is its shares less all that's been charged to it, or 0. Approvals
  that expire together are charged in their lenders' order, by character code. A part has at least 1
  share, and one with no lender comes last.
- Time is the computer's clock, even if it's set back, which can revive an expired approval.

### The search
- A search ignores case and accents, and its words all have to match the ticker or all match the
  name. The better of the two scores counts, and a whole ticker beats every other match. The ticker
  that's typed letter for letter is first, and other whole tickers match equally well. So typing TpC
  lists TpC first, and typing TPC or tpc lists TPC first. Ticker order is by character code.
- A security that has left the approval file is listed for as long as it has a hold, and fills alone
  don't keep it listed. After a restart it has no issuer's name.
- Typing is as quick with 100,000 fills on record as with none.

### The screen
- The search's text, the selected security and the selected hold stay as they are through reloads,
  undos and moves of the focus. If the security leaves the list, the best match is selected. If the
  order no longer has a hold on it, the next hold is, or else the last. Either way the selected hold
  counts as gone, but one that has only changed its shares keeps the focus.
- The screen catches up with an expiry within a tenth of a second. While a file is bad or missing,
  the last good figures stay, with a warning, which names the approval file if both are.
- The outcome of a hold, a fill, a release, an undo or a reload is shown for 6 seconds from when
  it's known. A fill's says how many shares were "not covered", and a refused undo's names the hold.
- The key help shows Ctrl-G only while there's a release to undo. Otherwise that key says "Nothing
  to undo."
- The holds panel's "not covered" is held plus sold less approved, but no more than is held.
- In the holds and approvals panels, an order ID or a lender that's too wide keeps its start and its
  end, with `…` between them. They share the room equally, and the end gets any odd column. A wide
  character is never split, and the column that it leaves stays empty.

### The files
- Tickers and order IDs are trimmed, in the holds file too, where a blank one counts as damage.
  Their case matters, since TpC and TPC are different securities.
- One bad row or blank cell refuses the whole approval file. Its shares may be 0, and have no
  commas. Identical rows both count. If a ticker's rows spell its issuer differently, the first is
  used.
- A line break in an approval's ticker, issuer or lender is an LF or a CR anywhere in its cell, even
  at an end that would be trimmed. The message names the column, and the line where that row starts.
- A holds file has to end with LF or CR LF, so an empty one is damaged too, and is said to be
  unfinished.
- A start that's refused ends with exit code 1, as it does if a file is bad or missing, or the holds
  stay busy for 3 seconds. No holds file is created if the approval file is bad or missing.
- `--fills` prints the parts in the order recorded, with times rounded down to the second, and never
  waits for another picker. A missing or damaged holds file, or `--new-holds` with it, gives a
  message, no CSV and exit code 1.
