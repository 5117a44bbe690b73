# Reviews

## 2027-01-07, at 4fb2b05
No bug found. All of this was tried on the built program, in a terminal:
- Holds, fills, releases and undos, by keys and by mouse, on screens down to 20 by 5, and an expiry
  while the form is open.
- Order IDs with quotes, commas, control characters and 155 characters, pastes of several lines,
  names in six scripts, the largest count of shares, and expiries at a leap second and in 9999.
- Four pickers at once, through a symbolic link or with one killed, and two undos that race for the
  same shares. No share was lost or counted twice.
- Files and folders that are cut, replaced or relinked while in use, and a disk that fails at the
  end of a save.
- 100,000 securities, 50,000 holds on one, and 100,000 fills: no action took half a second. With
  1,000,000 fills, each save took about a second.

### For the owner to decide
These follow the rules as they're written, or come from a named gap, but could hurt a user. The
worst is first. Unless one says otherwise, North approves 1,000 TSLA.

1. **A fill that's reported as unsaved may be saved, and then be entered twice.** A holds 600, and
   the disk fails to sync the folder. A fill of 250 says "Can't save the holds", and its form still
   says "Holding 600", though it's in the file. A second Enter is refused as "changed", but `f` and
   250 again leave 500 sold, which can't be undone. Should it say "may have", as an undo does?
2. **A holds file that's cut at the end of a line frees shares, with no warning.** A holds 100 and
   B holds 900. The file loses B's line under a running picker, which then grants C 900 and saves.
3. **An approval file that's cut where it still reads is believed.** If it has only its heading when
   600 are filled, they're recorded for good with no lender. They count as sold for 24 hours, though
   North's approval is back at once and lasts longer. And with `ticker` as the last column, a last
   row of 5,000 AAPL that's cut to `AA` let me hold 5,010 AA, where 10 were approved.
4. **Two keys can record the wrong fill for good.** A and B have holds, and I release A. The focus
   stays in the holds, so typing `f` and Enter, as if to look up Ford, fills all of B. So do those
   keys if I had selected A, and another picker has just released it. The form does name B.
5. **A mistaken release can't be undone if its hold wasn't covered.** A holds 1,000, and North is
   cut to 999. After a release, Ctrl-G is refused, and 999 are usable by others though A is still
   pending. This is the open question in NOTES.md.
6. **An undo can bring back an order that has since been filled.** I release A's 400. Another trader
   holds 400 for A again, and fills them. My Ctrl-G then restores A, so 400 are held and 400 sold.
   An equal hold is also taken for the first: if another picker releases A and undoes that between
   two reloads, my open release question still releases it.
7. **Extending an approval lets its shares be sold again.** All 1,000 are filled, and North's expiry
   is then moved later. At the old expiry, 1,000 are usable. The ticket for fills asked for this.
8. **Two hard links to the holds file become two files at the first save.** A picker on each was
   granted the same 1,000, with no warning. README.md doesn't mention it. Symbolic links are safe.

The owner has already accepted that a holds file which has lost fills makes their shares usable
again, and it does.

Smaller: `mcdonald's` doesn't find "McDonald’s" with a curly apostrophe, and `GROSSKRAFTWERK`
doesn't find "Großkraftwerk". An expiry of `9999-12-31T23:59:59-05:00` refuses the approval file
with a message about its form, when the trouble is that it falls in the year 10000 in UTC.
