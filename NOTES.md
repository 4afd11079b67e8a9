# Notes

## Open questions about the spec
None.

## Rules that must always hold
1. Awarded work never takes more than all of a person's time in any month.
2. Overhead is never charged on a category that the funder excludes. An award keeps what it won
   before the exclusion, and so does its amendment, if it spends no more in that category.
3. Monthly, yearly and category totals agree to the cent.
4. The effort that the server solves for fits the ceiling, and no more would.
5. I'm shown every month in which pending proposals could overcommit someone.
6. Nobody else can see or change my draft.
7. What the server has confirmed isn't lost, and a submitted budget doesn't change.
8. When I name a total, the budget that's awarded comes to exactly that total, even if its writer is
   resubmitting at that moment.
9. An award that would have gone through without a total goes through with the right one.
10. Naming a total tells me nothing about another writer's draft.
11. An amendment never changes a cent, or anyone's effort, in a month before its `from`.
12. A grant's staff time is counted once, and isn't let go before its amendment is awarded, even
    across a crash.
13. An amendment that changes nothing costs exactly what its award does, and once submitted can
    always be awarded.
14. A moved draft has just the effort and expenses that it had, month for month from its start, and
    costs what it would if I'd typed it with those dates.
15. Moving a draft and moving it back gives the draft that I began with.
16. A funder's exclusions change only when finance names categories or `none`.
17. Nothing is submitted that AWARD would call `stale` at that moment.
18. Once a proposal has replaced an award, its name is never given to another of that writer's
    proposals.

## Other rules
- A person's salary and benefits, and the overhead, are rounded once for each grant year, to the
  nearest cent with a half going up. A month gets what it adds to the year so far, so two like
  months can differ by a cent or so. Each raise is rounded to the cent too.
- A person has one salary and a yearly raise, with no history. The salary applies to every month
  before their next raise, however early, so entering next year's reprices a draft's earlier months.
- Drafts are saved, and are private to their writer. Everyone who signs in sees submitted proposals
  and salaries.
- A ceiling is for the whole award, with overhead. SOLVE reports a person's free time, and doesn't
  stop at it.
- A draft is priced at today's rates, so it can come to be over its ceiling. An amendment is priced
  at its award's terms and pay, and only someone who isn't on the award gets today's pay.
- A submitted budget keeps its pay and terms. A lower overhead rate doesn't hold up its award. A
  later exclusion of a category that it charged overhead on does, until it's withdrawn and submitted
  again. An award that's already made keeps the terms that it was won on, though if it's revoked it
  has to suit the exclusions again.
- A conflict doesn't stop a proposal from being submitted, only from being awarded.
- AWARD's refusals come in the order `forbidden`, `missing`, `status`, `mismatch`, `stale` and
  `overcommitted`. Its total can be any that SUBMIT can give, from 0 to above the highest ceiling.
- To change an award, its writer amends it. It stays in force until the amendment is awarded, and
  can't be revoked while that's pending. It's then `replaced` for good, and takes nobody's time.
- AMEND's refusals come in the order `missing`, `status`, `exists`, `bad` and `full`, once its words
  have been read. Like a writer's other commands, it takes a name, and not `writer/name`.
- An amendment's ceiling starts at its award's total, or `none` if that's above the highest ceiling.
- An amendment's months before `from` are closed. EFFORT and SOLVE are `locked` if they name one,
  even one before the period. EXPENSE and DROP are if they'd change a label's amount or category in
  one, where an expense of 0 is the same as none.
- Only what an amendment adds above its award, for each person and month, counts as pending.
- An amendment is `stale` only if it spends more than its award in a category that it charges
  overhead on and that's now excluded. It keeps the award's terms, so resubmitting doesn't help.
- SUBMIT's refusals come in the order `missing`, `status`, `outdated`, `range`, `stale`, `ceiling`
  and `full`.
- `stale` names the first category at fault, in README.md's order. It says that an amendment "spends
  more than its award" on it, and that any other proposal, even a revoked amendment, "charges
  overhead" on it.
- A draft amendment is `outdated` while the proposal with its award's name isn't awarded with just
  the plan and rates that were copied. That includes the award's own ceiling. `outdated` comes after
  `missing` and `status` for the draft, and before any other refusal. Until the draft is deleted, it
  still stops a second amendment of an award with that name.
- Once awarded, an amendment is an ordinary proposal. So if it's revoked it has to suit all of the
  exclusions, and if it's then withdrawn all of its months are open, and priced at today's rates.
- A proposal that took a successor's name before rule 18 keeps it, until it's deleted. A name that's
  taken with no proposal doesn't count toward a writer's 1,000.
- A draft's funder is fixed, and MOVE keeps its length, so AMEND is the only way to change that.
  People and funders can be changed, but not removed.
- MOVE's refusals come in the order `missing`, `status`, `bad` and `locked`, once its words have
  been read. Like a writer's other commands, it takes a name, and not `writer/name`.
- MOVE leaves an amendment's `from` where it is, even outside the new period. It's `locked` if it
  would take effort or spending out of a month before `from`, or put any into one. So an amendment
  can get another start only if it has nothing before `from`, both before and after the move.
- Commands can be in either case, but categories and `none` are in lower case. Names have up to 32
  of a-z, 0-9, dot, dash and underscore. Blank lines after LOGIN are ignored.
- The server hangs up after a failed sign-in, an unknown command, a line of over 1,024 bytes,
  `ERR down`, or an hour's silence (a minute's before sign-in). It also does if a line takes over
  30 s to arrive, or a client reads none of a waiting reply for a minute.
- Months run from 2000-01 to 2199-12, and a proposal or a CONFLICTS request spans up to 120.
- A yearly salary, even after raises, or a monthly expense is at most 100,000,000. A ceiling is at
  most 1,000,000,000,000, and a rate 200%.
- There's room for 2,000 people, 10,000 funders and 10,000 proposals that are pending, awarded or
  replaced. A writer may have 1,000 proposals, counting drafts and replaced awards. A proposal has
  up to 100 people and 500 expenses.
- There's no limit on everyone's drafts together. A server that runs short of memory refuses
  whatever would add data. It still gives reports, but may hang up on a session that asks for a very
  large one.
- There's no limit on one user's connections, so a user can take all that the server has room for,
  about one for each 2 MB of its memory.
- A session has up to 8 open cursors, and all of a user's sessions together up to 32 MiB of rows.
  Those are all of each open cursor's rows, and a closed one's last page until the operating system
  has taken it to send. Past that, a new report is `full`, but a FETCH is never refused for room.
- A report of over 4 MiB of conflicts is refused, and has to be asked for by person or in fewer
  months.
