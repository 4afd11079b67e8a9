# Reviews

## 2027-01-07, after MOVE (508d3c6)

I found no wrong figure, lost write, leak or panic. One refusal gives a false reason.

### What I tried, on the built server
- About 430,000 random requests from three users, with kills and restarts, against a model written
  for this review. They mixed moves, amendments, awards and changed terms, at both ends of the
  calendar too. Every report, figure and error code agreed.
- Odd numbers, months and names, lines of 1,024 and 1,025 bytes, half a line and then a hang-up,
  commands queued behind an unknown one, and 300 wrong tokens before a right one.
- Eight sessions moving, reading and writing at once, through 25 kills and shutdowns.
- Each data file removed, cut short or changed, the folder replaced while in use or opened twice
  through a link, a file that can't grow, memory full of amendments, and two older builds' data.
- 2,000 people and 9,960 pending ten-year proposals. The slowest request took 1.5 s, and a restart
  0.5 s.

The cases below begin with `PERSON maya 60000 25 3 2027-07` and `FUNDER ford 10 equipment`. Fay
sends the finance commands, and Ann the rest.

### Bugs
1. **Minor: a stale amendment is refused with a false reason.** Send `NEW g ford 2027-01 2027-12`,
   `EXPENSE g rent other 2027-01 2027-12 500`, `SUBMIT g`, `AWARD ann/g` and `FUNDER ford 10 other`.
   Only then send `AMEND g g2 2027-10 2028-03`, `EXPENSE g2 rent other 2027-01 2028-03 500`,
   `CEILING g2 none`, `SUBMIT g2` and `AWARD ann/g2`.
   - Right: `ERR stale`, because it spends more than its award in an excluded category.
   - Seen: `ERR stale the funder has excluded other since this was submitted`. The exclusion came
     before the amendment existed. The words suggest resubmitting, which NOTES.md says doesn't
     help, and WITHDRAW, SUBMIT and AWARD do give the same reply.

### For the owner to decide
These follow the tickets or NOTES.md, but could hurt a user.

1. **Should a writer be able to reopen months that are already spent?** `from` can be any month of
   the award, whatever today's date. With Maya at 60% on an award `h` for 2026-07 to 2027-06,
   `AMEND h h2 2026-07` and `MOVE h2 2028-01` both gave `OK`. Once that was submitted and awarded,
   no award held the six months that she had already worked. README.md said that a grant that's
   under way keeps its start, which I've corrected. This bears on the open question in NOTES.md.
2. **Should finance be able to undo the award of an amendment?** After `REVOKE ann/h2`, `h` stays
   replaced and `AWARD ann/h` gives `ERR status`, so the grant holds nobody's time. Ann could then
   withdraw and delete `h2`. When she submitted an unrelated proposal under that name, `h` still
   said `by=ann/h2`.
3. **How should a grant be extended after a new exclusion?** In bug 1, BUDGET and SUBMIT charge 150
   of new overhead on the excluded rent with no warning, and only AWARD objects. No amendment can
   add that rent without overhead, even if the funder has agreed to pay for it.
4. **Should a cut-short log stop the server after a crash, too?** I confirmed 50 writes, killed the
   server, and cut its log in half, as an interrupted copy would. It started with 4 of them, and
   logged only that it had removed 48 bytes. After a clean stop, the same cut is refused with exit
   code 4. With the whole folder gone it starts empty, and logs a warning that recommends
   `DATA_THERE=1`. Both are the store library's ways. README.md doesn't say how to back up.

I also saw two gaps that the owner has already settled: entering next year's salary reprices a
draft's earlier months, and a lower overhead rate doesn't hold up an award at the old one.
