# Reviews

## 2027-01-06, at 459a723 (after shifts)

**No bug was found.**

### What was tried, on the built server
- 856 reports on 300 random months, against a separate model of the tickets and NOTES.md. They mixed
  caps, moves, nested prefixes, chains across partitions, `not_before`, `max_msu`, gaps and both ends
  of the month. Every field agreed, and shifts gave the same figures as moves to the same times.
- README's example, the edges of shifts, prices, times and years, and odd JSON and account names.
- Strangers and each role, a repeated and a reused idempotency key, and replacing an administrator.
- 288 writes to one day from 16 callers, 1,020 trials against the quota of 1,000 from 8 callers, and
  a kill during writes. Nothing that had been acknowledged was lost.
- Data reached through a link, which works, and a second server on the same data, which won't start.
  A data file that's cut by 100 bytes or more is refused as damaged.
- 100 partitions, 200 products, 100 prefixes and 20,000 day-long jobs, most with 20 predecessors.
  Each report took under a second.

### For the owner to decide
These all follow README.md or NOTES.md, but each could hurt a user. In the examples, `prod` has one
product at R$100 an MSU, and reads 50 plus its jobs' use from 31 December to 2 February. An extract
uses 60 from 11:00 to 13:00, on a day when the other work is 150 from 10:00 to 14:00.

1. **Should chains cross the month's end?** `load-01` needs `extract-31`, and has to be done by 01:00
   on 1 February. The extract's own deadline is 08:00. Shifting it by 750 finishes it at 01:30, and is
   recommended if February has its own peak. Naming it in `load-01`'s `after` doesn't help: January's
   trial is still recommended, and every February trial gets 409 `bad_predecessor`.
2. **Should a gap in the same four hours as shifted work draw an objection?** With no readings from
   15:00 to 17:00 or from 19:00 to 21:00, shifting an extract by 360 is recommended as saving R$3,000.
   Only `gaps` hints at a risk. Once the later two hours arrive as 300, it loses R$2,500.
3. **Should a report say when the next month has no readings?** With 31 extracts and nothing yet for
   February, a shift of 660 lowers January's bill by R$3,000, but gets `no_savings`. The last run, at
   22:00, sets February's whole estimate, so `next_month_cost` is R$3,000. `gaps` doesn't cover
   February. One ordinary day there makes the same trial recommended.
4. **Should a shift stop at `not_before`?** This is NOTES.md's open question. If the extracts are ready
   at 06:05, a shift of −295 saves R$3,000. A shift of −300 leaves them all in the peak and in
   `not_shifted`, and saves nothing.
5. **How long does online work that's left at the month's end wait?** Let `prod` read 120 from 20:00 on
   31 January to the end of 1 February, and cap it at 113. The 1,680 MSU-minutes that are left get no
   spare room for 24 hours. Yet the longest wait is 15 minutes and the trial is recommended, since
   waits are counted as if February's work queued behind January's.
6. **Should a run with no readings yet block the month?** With readings up to 7 January, storing
   `extract-08` turns a working trial's report into 409 `jobs_exceed_reading`.
7. **Should an administrator be able to give themselves a role?** They can't change the bank's data,
   but one made a `contracts` account, logged in with its password, and added a partition.

Older choices, which still have these effects:
- A partition with no cap has no real limit. Four half-hour jobs of 100 that are all moved to their
  last half hour are recommended at 450 MSU. With a cap of 250 they're late.
- A job with no `max_msu` catches up at any speed. One of 10 MSU finished at 02:20 and was
  recommended. With a `max_msu` of 20 it finished at 04:00, which was 90 minutes late.
- A cap isn't lifted at the month's end. Under a cap of 113, with February at 120, a job of 10 that
  runs from 23:00 on 31 January to 01:00 never finishes.
- Hourly readings of a peak from 10:30 to 14:30 gave R$13,800 in place of R$15,000.
- Changing a product's price changes every month's estimate, past ones included.
