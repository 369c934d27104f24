# Reviews

## 2027-01-06, at 459a723 (after shifts)

**No bug was found.**

### What was tried, on the built server
- 856 reports on 300 random months, against a separate model of the tickets and NOTES.md. They mixed
  caps, moves, nested prefixes, chains across partitions, `not_before`, `max_msu`, gaps and both ends
  of the month. Every field agreed, and shifts gave the same figures as moves to the same times.
- README's example, the edges of shifts, prices, times and years, and odd JSON and account names.
- Strangers and each role, a repeated and a reused idempotency key, and replacing an administrator.
- 288 writes to one day from 16 callers, 1,020 trials against the quota of 1,000 from 8 callers, and
  a kill during writes. Nothing that had been acknowledged was lost.
- Data reached through a link, which works, and a second server on the same data, which won't start.
  A data file that's cut by 100 bytes or more is refused as damaged.
- 100 partitions, 200 products, 100 prefixes and 20,000 day-long jobs, most with 20 predecessors.
  Each report took under a second.

### For the owner to decide
These all follow README.md or NOTES.md, but each could hurt a user. In the examples, `prod` has one
product at R$100 an MSU, and reads 50 plus its jobs' use from 31 December to 2 February. An extract
uses 60 from 11:00 to 13:00, on a day when the other work is 150 from 10:00 to 14:00.

1. **Should chains cross the month's end?** `load-01` needs `extract-31`, and has to be done by 01:00
   on 1 February. The extract's own deadline is 08:00. Shifting it by 750 finishes it at 01:30, and is
   recommended if February has its own peak. Naming it in `load-01`'s `after` doesn't help: January's
   trial is still recommended, and every February trial gets 409 `bad_predecessor`.
2. **Should a gap in the same four hours as shifted work draw an objection?** With no readings from
   15:00 to 17:00 or from 19:00 to 21:00, shifting an extract by 360 is recommended as saving R$3,000.
   Only `gaps` hints at a risk. Once the later two hours arrive as 300, it loses R$2,500.
3. **Should a report say when the next month has no readings?** With 31 extracts and nothing yet for
   February, a shift of 660 lowers January's bill by R$3,000, but gets `no_savings`. The last run, at
   22:00, sets February's whole estimate, so `next_month_cost` is R$3,000. `gaps` doesn't cover
   February. One ordinary day there makes the same trial recommended.
4. **Should a shift stop at `not_before`?** This is NOTES.md's open question. If the extracts are ready
   at 06:05, a shift of −295 saves R$3,000. A shift of −300 leaves them all in the peak and in
   `not_shifted`, and saves nothing.
5. **How long does online work that's left at the month's end wait?** Let `prod` read 120 from 20:00 on
   31 January to the end of 1 February, and cap it at 113. The 1,680 MSU-minutes that are left get no
   spare room for 24 hours. Yet the longest wait is 15 minutes and the trial is recommended, since
   waits are counted as if February's work queued behind January's.
6. **Should a run with no readings yet block the month?** With readings up to 7 January, storing
   `extract-08` turns a working trial's report into 409 `jobs_exceed_reading`.
7. **Should an administrator be able to give themselves a role?** They can't change the bank's data,
   but one made a `contracts` account, logged in with its password, and added a partition.

Older choices, which still have these effects:
- A partition with no cap has no real limit. Four half-hour jobs of 100 that are all moved to their
  last half hour are recommended at 450 MSU. With a cap of 250 they're late.
- A job with no `max_msu` catches up at any speed. One of 10 MSU finished at 02:20 and was
  recommended. With a `max_msu` of 20 it finished at 04:00, which was 90 minutes late.
- A cap isn't lifted at the month's end. Under a cap of 113, with February at 120, a job of 10 that
  runs from 23:00 on 31 January to 01:00 never finishes.
- Hourly readings of a peak from 10:30 to 14:30 gave R$13,800 in place of R$15,000.
- Changing a product's price changes every month's estimate, past ones included.

## 2027-01-06, at 6fa4483 (where the review above didn't look)

**No bug was found.**

### What was tried, on the built server
- Data from three older builds (7ca9351, 83a362e and 1b25561), upgraded after a kill, both directly
  and one release at a time. Jobs, plans, bills, `work` and sign-ins were unchanged, and a new
  administrator could remove the old one. An older build won't start on data with shifts, and leaves
  it intact.
- Logging out, odd passwords, changing a password just before a kill, and reusing a removed member's
  name. Restarts didn't reset an administrator's password, or bring a removed one back as `Admin`.
- Empty, form and compressed bodies, misspelled and repeated fields, leap seconds and odd paths. A
  refused plan left the stored one as it was.
- 300 races between deleting a partition and giving it a product, a job or a reading. Just one side
  won each time. Of 1,000 reports made while 62 days were being replaced, none mixed old and new.
- A data file that couldn't grow past 2 MiB. After a kill, the 28 accepted writes were there, and the
  52 that got 507 weren't.
- The full quota of readings, which took about 330 MB and restarted in 1.2 s. A write that crossed the
  quota stored nothing. A bill of 200 products at 10,000,000 MSU and R$999,999.99 was exact.
- Three full months in a row, with 64-character names, 20 predecessors for most jobs and 10,000 moves.
  A report took about a second, even on one core. 32 at once all agreed, in 12 s and 4 GB. With
  `STET_MEMORY=1G`, four at once worked, but of eight, the server library's CPU limit stopped four
  with 500. The server stayed up, and with `2G` all 32 worked.

### For the owner to decide
These follow README.md or NOTES.md too. `prod` has one product at R$100 an MSU, and reads 50 plus its
jobs' use from 31 December to 2 March. `close` uses 100 from 16:00 to 20:00 on 31 January, with a
`max_msu` of 100 and a deadline of 08:00 the next morning.

8. **Should a report say when its saving needs the cap to stay on in the next month?** Moving `close`
   to 23:55 loses R$300, and isn't recommended. With a cap of 100 as well, it's recommended as saving
   R$4,800. That needs the cap until 07:55 on 1 February. If operators lift it at midnight, the two
   estimates go from R$20,000 to R$20,100. When this rule was decided, the only effect given was that
   it recommends fewer trials.
9. **Should README.md warn that two months' trials can't be combined?** Let `audit` use 100 from 10:00
   to 14:00 on 20 February, with a deadline of 10:00 the next day. Moving `close` to 23:55 is now
   recommended for January, and a cap of 75 is recommended for February. With both, `close` is 460
   minutes late. February's report only shows that once the move is stored as what really ran.
10. **Should a new partition count as unread before it existed?** Shifting the extract of 5 January by
    360, as in the review above, is recommended. Add `dw` to the product, with readings from 20 January,
    and the same trial gets `missing_readings`. Storing zeros for the earlier days mends it, but
    README.md doesn't say to.
11. **Should a late retry say that its plan has been replaced?** Store that shift with an
    `idempotency-key`, replace the trial with a cap of 0, and repeat the first request. It gets 200 and
    is recommended, while the trial that's stored under that name is still the cap, which isn't.
