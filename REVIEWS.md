# Reviews

## 2027-01-07, after MOVE (508d3c6)

I found no wrong figure, lost write, leak or panic. One refusal gives a false reason.

### What I tried, on the built server
- About 430,000 random requests from three users, with kills and restarts, against a model written
  for this review. They mixed moves, amendments, awards and changed terms, at both ends of the
  calendar too. Every report, figure and error code agreed.
- Odd numbers, months and names, lines of 1,024 and 1,025 bytes, half a line and then a hang-up,
  commands queued behind an unknown one, and 300 wrong tokens before a right one.
- Eight sessions moving, reading and writing at once, through 25 kills and shutdowns.
- Each data file removed, cut short or changed, the folder replaced while in use or opened twice
  through a link, a file that can't grow, memory full of amendments, and two older builds' data.
- 2,000 people and 9,960 pending ten-year proposals. The slowest request took 1.5 s, and a restart
  0.5 s.

The cases below begin with `PERSON maya 60000 25 3 2027-07` and `FUNDER ford 10 equipment`. Fay
sends the finance commands, and Ann the rest.

### Bugs
1. **Minor: a stale amendment is refused with a false reason.** Send `NEW g ford 2027-01 2027-12`,
   `EXPENSE g rent other 2027-01 2027-12 500`, `SUBMIT g`, `AWARD ann/g` and `FUNDER ford 10 other`.
   Only then send `AMEND g g2 2027-10 2028-03`, `EXPENSE g2 rent other 2027-01 2028-03 500`,
   `CEILING g2 none`, `SUBMIT g2` and `AWARD ann/g2`.
   - Right: `ERR stale`, because it spends more than its award in an excluded category.
   - Seen: `ERR stale the funder has excluded other since this was submitted`. The exclusion came
     before the amendment existed. The words suggest resubmitting, which NOTES.md says doesn't
     help, and WITHDRAW, SUBMIT and AWARD do give the same reply.

### For the owner to decide
These follow the tickets or NOTES.md, but could hurt a user.

1. **Should a writer be able to reopen months that are already spent?** `from` can be any month of
   the award, whatever today's date. With Maya at 60% on an award `h` for 2026-07 to 2027-06,
   `AMEND h h2 2026-07` and `MOVE h2 2028-01` both gave `OK`. Once that was submitted and awarded,
   no award held the six months that she had already worked. README.md said that a grant that's
   under way keeps its start, which I've corrected. This bears on the open question in NOTES.md.
2. **Should finance be able to undo the award of an amendment?** After `REVOKE ann/h2`, `h` stays
   replaced and `AWARD ann/h` gives `ERR status`, so the grant holds nobody's time. Ann could then
   withdraw and delete `h2`. When she submitted an unrelated proposal under that name, `h` still
   said `by=ann/h2`.
3. **How should a grant be extended after a new exclusion?** In bug 1, BUDGET and SUBMIT charge 150
   of new overhead on the excluded rent with no warning, and only AWARD objects. No amendment can
   add that rent without overhead, even if the funder has agreed to pay for it.
4. **Should a cut-short log stop the server after a crash, too?** I confirmed 50 writes, killed the
   server, and cut its log in half, as an interrupted copy would. It started with 4 of them, and
   logged only that it had removed 48 bytes. After a clean stop, the same cut is refused with exit
   code 4. With the whole folder gone it starts empty, and logs a warning that recommends
   `DATA_THERE=1`. Both are the store library's ways. README.md doesn't say how to back up.

I also saw two gaps that the owner has already settled: entering next year's salary reprices a
draft's earlier months, and a lower overhead rate doesn't hold up an award at the old one.

## 2027-01-07, a second look at the same code (eb10197)

I looked where the review above didn't, and found one bug: a number with three decimal places can
be accepted, so `60.000` is saved as 60. I found no lost write, leak or panic.

### What I tried, on the built server
- Numbers with thousands separators, and odd lists in `TOKENS`.
- Scripts piped in with CRLF, a closed sending side and late reading, 1,000 connections reset during
  a report, clients that stop reading, and 200 strangers at a server with room for fewer.
- 30 kills and shutdowns while 16 sessions made 225,000 writes. Twenty came during a rewrite of the
  log. Every confirmed write was kept.
- Writes with memory full. REVOKE, AWARD, DECLINE, WITHDRAW, DROP, MOVE and DELETE still worked.
- The limits on proposals and funders, at their edges: 10,000 submitted proposals, each with the
  same 100 people for ten years. That took 1.3 GB. CONFLICTS took 5 s, and AWARD and a restart 2 s.
- Twelve slow SOLVEs at once, which held up another writer for 15 ms at most.
- An award retyped in another order and moved into place, with a restart. Its amendment still fit.

The cases below begin with `FUNDER ford 10 equipment`. Fay sends the finance commands, and Ann the
rest.

### Bugs
1. **An amount with a dot for thousands is saved at a thousandth of its size, with no warning.**
   Send `PERSON kim 60.000 25 3 2027-07`, `NEW k ford 2027-01 2027-12`,
   `EFFORT k kim 2027-01 2027-12 50`, `CEILING k 20000`, `SOLVE k kim 2027-01 2027-12` and
   `SUBMIT k`.
   - Right: PERSON gives `ERR bad expected a number with up to two decimal places`, as it does for
     `60.125` and `60,000`. README.md says that money has up to two decimal places, and `60.000` is
     how many countries write sixty thousand.
   - Seen: `OK`, and a salary of 60.00. SOLVE gave `effort=100.00 total=83.74`, SUBMIT gave
     `OK total=41.87`, and it could be awarded. At 60000, SOLVE gives 23.88, and SUBMIT is refused
     at 41868.75.
   - Other amounts are read the same way, whenever the extra digits are zeros. Expenses of `20.000`
     and `1.250` became 20.00 and 1.25, and a ceiling of `85.000` became 85.00. One such line in a
     large budget would be easy to miss.

### For the owner to decide
These follow README.md or NOTES.md, but could hurt a user.

1. **Should a change of rate keep a funder's exclusions?** `FUNDER ford 12` gave `OK`, and dropped
   the exclusion of equipment. A draft with just a 20,000 van was then submitted and awarded at
   22,400. Once the exclusion was put back, the award still had its 2,400 of overhead on the van.
2. **Who amends a grant once its writer has left?** With Ann taken out of `TOKENS`, neither Fay nor
   another writer could amend her award. The only way to change it is to revoke it and type it
   again, at today's rates. DECLINE then turns the old one into a draft that nobody can read.
3. **Should replies that are waiting to be read count toward a user's 32 MiB?** On a server with
   256 MB, Ann opened 70 sessions. Each asked for a report of 2.4 MB and fetched it, four times,
   and read nothing. Memory went from about 25 MB to 165 MB, and when another writer asked for that
   report, his connection was reset. His small reports and writes worked, and the large ones did
   again within 10 s of her last request. When she only held the cursors open, he was served.
   README.md says that one user's cursors leave room for everyone else's.
4. **Should someone who's only in closed months count toward the 100 people?** In an amendment of
   an award with 100, I cleared one person's open months. EFFORT and SOLVE for a replacement both
   gave `ERR full`.
