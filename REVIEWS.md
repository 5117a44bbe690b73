# Reviews

## 2027-01-07, at 4fb2b05
No bug found. All of this was tried on the built program, in a terminal:
- Holds, fills, releases and undos, by keys and by mouse, on screens down to 20 by 5, and an expiry
  while the form is open.
- Order IDs with quotes, commas, control characters and 155 characters, pastes of several lines,
  names in six scripts, the largest count of shares, and expiries at a leap second and in 9999.
- Four pickers at once, through a symbolic link or with one killed, and two undos that race for the
  same shares. No share was lost or counted twice.
- Files and folders that are cut, replaced or relinked while in use, and a disk that fails at the
  end of a save.
- 100,000 securities, 50,000 holds on one, and 100,000 fills: no action took half a second. With
  1,000,000 fills, each save took about a second.

### For the owner to decide
These follow the rules as they're written, or come from a named gap, but could hurt a user. The
worst is first. Unless one says otherwise, North approves 1,000 TSLA.

1. **A fill that's reported as unsaved may be saved, and then be entered twice.** A holds 600, and
   the disk fails to sync the folder. A fill of 250 says "Can't save the holds", and its form still
   says "Holding 600", though it's in the file. A second Enter is refused as "changed", but `f` and
   250 again leave 500 sold, which can't be undone. Should it say "may have", as an undo does?
2. **A holds file that's cut at the end of a line frees shares, with no warning.** A holds 100 and
   B holds 900. The file loses B's line under a running picker, which then grants C 900 and saves.
3. **An approval file that's cut where it still reads is believed.** If it has only its heading when
   600 are filled, they're recorded for good with no lender. They count as sold for 24 hours, though
   North's approval is back at once and lasts longer. And with `ticker` as the last column, a last
   row of 5,000 AAPL that's cut to `AA` let me hold 5,010 AA, where 10 were approved.
4. **Two keys can record the wrong fill for good.** A and B have holds, and I release A. The focus
   stays in the holds, so typing `f` and Enter, as if to look up Ford, fills all of B. So do those
   keys if I had selected A, and another picker has just released it. The form does name B.
5. **A mistaken release can't be undone if its hold wasn't covered.** A holds 1,000, and North is
   cut to 999. After a release, Ctrl-G is refused, and 999 are usable by others though A is still
   pending. This is the open question in NOTES.md.
6. **An undo can bring back an order that has since been filled.** I release A's 400. Another trader
   holds 400 for A again, and fills them. My Ctrl-G then restores A, so 400 are held and 400 sold.
   An equal hold is also taken for the first: if another picker releases A and undoes that between
   two reloads, my open release question still releases it.
7. **Extending an approval lets its shares be sold again.** All 1,000 are filled, and North's expiry
   is then moved later. At the old expiry, 1,000 are usable. The ticket for fills asked for this.
8. **Two hard links to the holds file become two files at the first save.** A picker on each was
   granted the same 1,000, with no warning. README.md doesn't mention it. Symbolic links are safe.

The owner has already accepted that a holds file which has lost fills makes their shares usable
again, and it does.

Smaller: `mcdonald's` doesn't find "McDonald’s" with a curly apostrophe, and `GROSSKRAFTWERK`
doesn't find "Großkraftwerk". An expiry of `9999-12-31T23:59:59-05:00` refuses the approval file
with a message about its form, when the trouble is that it falls in the year 10000 in UTC.

## 2027-01-07, at 2644aef
Two bugs found. This review looked where the last one didn't, on the built program in a terminal:
- Keys typed while a save is under way, the mouse wheel in long lists, pastes of tabs and of 20,000
  characters, a picker that's stopped and continued with a form open, and a closed terminal.
- Approval files as other programs write them: byte order marks, repeated headings and columns,
  stray quotes, escape codes, and other spellings of numbers and times.
- Odd file names and orders of arguments, `--fills` from a pipe, into itself and to a full disk, and
  that a save keeps the file's owner, group and mode. Pickers of different users weren't tried.
- Eleven settings of TZ, the hour that repeats in autumn, and searches for Turkish, Greek, Nordic
  and decomposed letters.
- 300 changes to an approval file of 30,000 rows, after which the picker used 26 MB.

### Bugs
The worst is first. North approves 1,000 each of TSLA, F (Ford) and CF (CF Industries), and 500
AAPL.

1. **During a slow save, Esc and the key after it are both lost, so the keys that follow can fill
   or hold the wrong thing.** I typed 0.3 seconds apart, while my save waited for another picker.
   That one's save was slowed to 2 seconds, which is within the 3 that NOTES.md allows, by
   `strace -f -e trace=renameat -e inject=renameat:delay_enter=2000000`.
   - *Input:* A holds 100 TSLA and B holds 200. Search for `tsla`, Tab to the holds, and press Enter
     on A. Once the other picker is saving, press `y`, Esc, `c`, `f` and Enter, to release A and
     then look up CF.
     *Right answer:* A is released, the hold form opens on CF, and B still holds 200.
     *What it did:* it released A, and said "Filled 200 TSLA for order B." That sale never happened,
     and is in the record for good. The same keys did this with no other picker, when there were
     1,000,000 fills on record. With 100,000 they didn't.
   - *Input:* with no holds, type a hold of 100 TSLA for A. Once the other picker is saving, press
     Enter, Esc, `f`, Enter, `B`, Enter, `200` and Enter.
     *Right answer:* B holds 200 F.
     *What it did:* B holds 200 TSLA, and no Ford is held.
   - In the same wait, Esc and `aapl` left the search as `tslaapl`. Esc and `ORCL` started no search,
     and Esc and Ctrl-G undid nothing. Esc and Enter left a fill form open that should have closed.

   *Why:* README.md says that Esc starts a new search, and closes a dialog. Each of these gives the
   right answer at the same pace when there's no wait, and a trader can't know that one is coming.
   This isn't case 4 above, since here the trader does press Esc.
2. **Two unused columns with the same name refuse the approval file.**
   *Input:* the heading `ticker,issuer,lender,shares,expires,note,note`, and the row
   `TSLA,Tesla,North,1000,2099-01-01T00:00:00Z,a,b`. `Note,note` does it too.
   *Right answer:* 1,000 TSLA are usable, since README.md says that other columns are ignored.
   *What it did:* a start ends with "two columns have the same name, on line 1", and doesn't say
   which. A running picker gives the same reason, and refuses a new hold.

### For the owner to decide
These follow the rules as they're written, but could hurt a user. They add to the eight above.

1. **If a ticker's case changes in the approval file, its shares can be held twice.** A holds all
   1,000 TSLA, and the next file spells it `tsla`. B is then granted 1,000 `tsla`. Both are listed,
   with nothing approved for TSLA.
2. **An invisible character lets one order have two holds.** A holds 100. I paste `A` with a
   zero-width space (U+200B) after it, and am granted another 100.
3. **Two stray quotes in the approval file join rows, with no warning.** With issuers `"Foo` on X's
   row and `Baz"` on Z's, two rows later, X gets Z's shares, and the other two securities aren't
   listed. It's valid CSV, but should a cell with a line break be refused?

Smaller: with Caps Lock on, `Y` releases, but `F` doesn't fill. Esc with nothing typed keeps the
selected security, and doesn't go back to the first. `--new-holds` with no terminal fails after it
has created the file, so a second try is refused. `aegir` doesn't find "Ægir", nor `sony` a
full-width "Ｓｏｎｙ".
