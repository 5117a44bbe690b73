# Notes

## Open questions
- **What does a release restore when approvals have expired or shrunk under the hold?** The spec says
  that it restores exactly the shares held, and also that usable shares never exceed the unexpired
  approvals. Both can't hold then, so the safer one wins. With 100 approved and holds of 80 and 70,
  releasing the 80 leaves 30 usable, and not 80.
- **Should a filled order use up its borrow?** The spec releases a hold on a fill as on a cancel, so
  the shares become usable again. If a fill consumes them, the desk has to lower the approval.
- **Do holds outlive the picker?** The spec doesn't say. Forgetting them would free shares that
  pending orders still need, so they're kept in a file, which the desk's pickers can share.

## Rules that must always hold
1. An approval never counts once its expiry is at or before the current time.
2. Usable shares are never negative, and never more than the unexpired approvals.
3. I'm never granted a hold for more shares than are usable when I place it.
4. Releasing an order gives back exactly the shares that it held, and touches no other order.
5. A hold lasts until someone releases it, through reloads, expiries and restarts.
6. Securities that match equally well are listed in ticker order.
