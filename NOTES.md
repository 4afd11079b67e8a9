# Notes

## Open questions about the spec
None.

## Rules that must always hold
1. Awarded work never takes more than all of a person's time in any month.
2. Overhead is never charged on a category that the funder excludes, so nothing is submitted or
   awarded that's `stale` at that moment. An award keeps what it won before the exclusion, and so
   does its amendment, if it spends no more in that category.
3. A funder's exclusions change only when finance names categories or `none`.
4. Monthly, yearly and category totals agree to the cent.
5. The effort that the server solves for fits the ceiling, and no more would.
6. I'm shown every month in which pending proposals could overcommit someone.
7. Nobody else can see or change my draft, or learn anything about it, even by naming a total.
8. What the server has confirmed isn't lost, and a submitted budget doesn't change.
9. When I name a total, the budget that's awarded comes to exactly that total, even if its writer is
   resubmitting at that moment. The right total never stops an award that would have gone through.
10. An amendment never changes a cent, or anyone's effort, in a month before its `from`.
11. A grant's staff time is counted once, and isn't let go before its amendment is awarded, even
    across a crash.
12. An amendment that changes nothing costs exactly what its award does, and once submitted can
    always be awarded.
13. Once a proposal has replaced an award, its name is never given to another of that writer's
    proposals.
14. A moved draft has just the effort and expenses that it had, month for month from its start, and
    costs what it would if I'd typed it with those dates. Moving it back gives the draft that I
    began with.

## Other rules

### Pay and prices
- A person's salary and benefits, and the overhead, are rounded once for each grant year, to the
  nearest cent with a half going up. A month gets what it adds to the year so far, so two like
  months can differ by a cent or so. Each raise is rounded to the cent too.
- A person has one salary and a yearly raise, with no history. The salary applies to every month
  before their next raise, however early, so entering next year's reprices a draft's earlier months.
- Everyone who signs in sees everyone's pay. People and funders can be changed, but not removed.
- A ceiling is for the whole award, with overhead. A change of rates can take a draft over it. SOLVE
  reports a person's free time, and doesn't stop at it.

### Proposals and awards
- A proposal's funder never changes, and only AMEND changes its length.
- A conflict doesn't stop a proposal from being submitted, only from being awarded.
- A lower overhead rate doesn't hold up the award of a pending proposal. A later exclusion of a
  category that it charged overhead on does, until it's withdrawn and submitted again. An award
  that's revoked has to suit the exclusions again.
- AWARD's total can be any that SUBMIT can give, from 0 to above the highest ceiling.

### Amendments
- An amendment starts with no ceiling if its award's total is above the highest.
- EFFORT and SOLVE are `locked` even for a month before the period. EXPENSE and DROP are if they'd
  change a label's amount or category in a closed month, where an expense of 0 is the same as none.
- A change to the award's own ceiling makes a draft `outdated` too. Until an outdated draft is
  deleted, it still stops a second amendment of an award with that name.
- Once awarded, an amendment is an ordinary proposal. So if it's revoked it has to suit all of the
  exclusions, and if it's then withdrawn it's priced at today's rates.

### Refusals
- Once a request's words have been read, its refusals come in this order:
  - AMEND: `missing`, `status`, `exists`, `bad`, `full`
  - MOVE: `missing`, `status`, `bad`, `locked`
  - SUBMIT: `missing`, `status`, `outdated`, `range`, `stale`, `ceiling`, `full`
  - AWARD: `forbidden`, `missing`, `status`, `mismatch`, `stale`, `overcommitted`
- In SOLVE and CHECK too, `outdated` comes after `missing` and `status` for the draft, and before
  any other refusal.
- `stale` names the first category at fault, in README.md's order. It says that an amendment "spends
  more than its award" on it, and that any other proposal, even a revoked amendment, "charges
  overhead" on it.

### Requests and connections
- Commands can be in either case, but categories and `none` are in lower case. Names have up to 32
  of a-z, 0-9, dot, dash and underscore. Blank lines after LOGIN are ignored.
- The server hangs up after a failed sign-in, an unknown command, a line of over 1,024 bytes,
  `ERR down`, or an hour's silence (a minute's before sign-in). It also does if a line takes over
  30 s to arrive, or a client reads none of a waiting reply for a minute.

### Limits
- Months run from 2000-01 to 2199-12, and a proposal or a CONFLICTS request spans up to 120.
- A yearly salary, even after raises, or a monthly expense is at most 100,000,000. A ceiling is at
  most 1,000,000,000,000, and a rate 200%.
- There's room for 2,000 people, 10,000 funders and 10,000 proposals that are pending, awarded or
  replaced. A writer may have 1,000 proposals, counting drafts and replaced awards, but not a name
  that's taken with no proposal. A proposal has up to 100 people and 500 expenses.
- There's no limit on everyone's drafts together. A server that runs short of memory refuses
  whatever would add data. It still gives reports, but may hang up on a session that asks for a very
  large one.
- There's no limit on one user's connections, so a user can take all that the server has room for,
  about one for each 2 MB of its memory.
- A session has up to 8 open cursors, and all of a user's sessions together up to 32 MiB of rows.
  Those are all of each open cursor's rows, and a closed one's last page until the operating system
  has taken it to send. Past that, a new report is `full`, but a FETCH is never refused for room.
- A report of over 4 MiB of conflicts is refused, and has to be asked for by person or in fewer
  months.
