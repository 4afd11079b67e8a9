# Notes

## Open questions about the spec
None.

## Rules that must always hold
1. Awarded work never takes more than all of a person's time in any month.
2. Overhead is never charged on a category that the funder excludes.
3. Monthly, yearly and category totals agree to the cent.
4. The effort that the server solves for fits the ceiling, and no more would.
5. I'm shown every month in which pending proposals could overcommit someone.
6. Nobody else can see or change my draft.
7. What the server has confirmed isn't lost, and a submitted budget doesn't change.
8. When I name a total, the budget that's awarded comes to exactly that total, even if its writer is
   resubmitting at that moment.
9. An award that would have gone through without a total goes through with the right one.
10. Naming a total tells me nothing about another writer's draft.

## Other rules
- A person's salary and benefits, and the overhead, are rounded once for each grant year, to the
  nearest cent with a half going up. A month gets what it adds to the year so far, so two like
  months can differ by a cent or so. Each raise is rounded to the cent too.
- A person has one salary and a yearly raise, with no history. The salary applies to every month
  before their next raise, however early, so entering next year's reprices a draft's earlier months.
- Drafts are saved, and are private to their writer. Everyone who signs in sees submitted proposals
  and salaries.
- A ceiling is for the whole award, with overhead. SOLVE reports a person's free time, and doesn't
  stop at it.
- A draft is priced at today's rates, so it can come to be over its ceiling.
- A submitted budget keeps its pay and terms. A lower overhead rate doesn't hold up its award. A
  later exclusion of a category that it charged overhead on does, until it's withdrawn and submitted
  again. An award that's already made keeps the terms that it was won on, though if it's revoked it
  has to suit the exclusions again.
- A conflict doesn't stop a proposal from being submitted, only from being awarded.
- AWARD's refusals come in the order `forbidden`, `missing`, `status`, `mismatch`, `stale` and
  `overcommitted`. Its total can be any that SUBMIT can give, from 0 to above the highest ceiling.
- To change an award, finance revokes it, and its writer withdraws, edits and resubmits it.
- A draft's funder and period are fixed. People and funders can be changed, but not removed.
- Commands can be in either case, but categories and `none` are in lower case. Names have up to 32
  of a-z, 0-9, dot, dash and underscore. Blank lines after LOGIN are ignored.
- The server hangs up after a failed sign-in, an unknown command, a line of over 1,024 bytes,
  `ERR down`, or an hour's silence (a minute's before sign-in).
- Months run from 2000-01 to 2199-12, and a proposal or a CONFLICTS request spans up to 120.
- A yearly salary, even after raises, or a monthly expense is at most 100,000,000. A ceiling is at
  most 1,000,000,000,000, and a rate 200%.
- There's room for 2,000 people, 10,000 funders and 10,000 proposals that are pending or awarded. A
  writer may have 1,000 proposals, counting drafts. A proposal has up to 100 people and 500 expenses.
- There's no limit on everyone's drafts together. A server that runs short of memory refuses
  whatever would add data. It still gives reports, but may hang up on a session that asks for a very
  large one.
- There's no limit on one user's connections, so a user can take all that the server has room for,
  about one for each 2 MB of its memory.
- A session has up to 8 open cursors, and all of a user's sessions together up to 32 MiB of rows.
- A report of over 4 MiB of conflicts is refused, and has to be asked for by person or in fewer
  months.
