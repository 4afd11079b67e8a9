# Grant Budget Draft Server

A TCP server on which grant writers draft budgets in private. It applies raises, benefits and each
funder's overhead rate, solves for the most effort that fits a ceiling, and shows the months in
which pending proposals could overcommit someone. It saves each change before it confirms it.

## Running it

    stet build
    export TOKENS=ann:change-this-token-ann,fay:change-this-token-fay
    tmp/main --listen 127.0.0.1:7400 --finance fay

`TOKENS` lists everyone who may sign in. Make each token from 16 random bytes. Every user can write
proposals, and those named by `--finance` (which can be repeated) also set pay and funders' terms,
and record awards. The data goes in the folder that `DATA` names, or in `data`. There's no TLS, so
listen on this machine or behind a tunnel.

Connect with any client that sends lines, such as `nc 127.0.0.1 7400`. Here `>` marks what you send.
Fay sets up a person and a funder, and awards a project:

    > LOGIN change-this-token-fay
    OK user=fay role=finance
    > PERSON maya 60000 25 3 2027-07
    OK
    > FUNDER ford 10 equipment
    OK
    > NEW clinic ford 2026-07 2027-05
    OK
    > EFFORT clinic maya 2026-07 2027-05 60
    OK
    > SUBMIT clinic
    OK total=45375.00
    > AWARD clinic
    OK

Ann then drafts a proposal whose grant years begin in April, and finds that it overlaps Fay's:

    > LOGIN change-this-token-ann
    OK user=ann role=writer
    > NEW reading ford 2027-04 2028-09
    OK
    > EXPENSE reading van equipment 2027-05 2027-05 20000
    OK
    > CEILING reading 85000
    OK
    > SOLVE reading maya 2027-04 2028-09
    OK effort=50.98 total=84989.85 free=40.00
    > EFFORT reading maya 2027-04 2028-09 50
    OK
    > BUDGET reading
    OK cursor=1 rows=3
    > FETCH 1
    ROW year year=1 first=2027-04 last=2028-03 salary=30675.00 benefits=7668.75 equipment=20000.00 eligible=38343.75 overhead=3834.38 total=62178.13
    ROW year year=2 first=2028-04 last=2028-09 salary=15681.75 benefits=3920.44 eligible=19602.19 overhead=1960.22 total=21562.41
    ROW total first=2027-04 last=2028-09 salary=46356.75 benefits=11589.19 equipment=20000.00 eligible=57945.94 overhead=5794.60 total=83740.54
    OK left=0
    > CHECK reading
    OK cursor=2 rows=2
    > FETCH 2
    ROW conflict person=maya month=2027-04 awarded=60.00 pending=50.00 total=110.00 proposals=ann/reading,fay/clinic
    ROW conflict person=maya month=2027-05 awarded=60.00 pending=50.00 total=110.00 proposals=ann/reading,fay/clinic
    OK left=0

## The protocol

A request is one line of words, and the first has to be `LOGIN token`. A reply ends with a line that
begins `OK` or `ERR code`. Money and percentages have up to two decimal places. `first` and `last`
are months, and both are included. The categories are salary, benefits, travel, equipment,
supplies, contracts, participants and other.

A proposal goes from draft to pending to awarded. A writer changes only their own, by its name, and
can read someone else's as `writer/name` once it's submitted.

| Writers | |
|-|-|
| `NEW proposal funder first last` | Starts a draft. Its grant years count from `first`. |
| `EFFORT proposal person first last percent` | Sets someone's effort in those months. 0 clears it. |
| `EXPENSE proposal label category first last amount` | Spends the amount in each of those months, replacing any expense with that label. |
| `DROP proposal label` | Removes an expense. |
| `CEILING proposal amount` | Limits the total. `none` lifts the limit. |
| `SOLVE proposal person first last` | Gives the most effort, the same in each of those months, that fits the ceiling, and the time that awards leave `free`. It doesn't change the draft. |
| `SUBMIT proposal` | Makes a draft pending, at today's rates, if it fits its ceiling. |
| `WITHDRAW proposal` | Makes a pending proposal a draft again. |
| `DELETE proposal` | Deletes a draft. |
| `QUIT` | Ends the session. |

| Finance staff | |
|-|-|
| `PERSON name salary benefits% raise% month` | Sets someone's yearly salary. The raise comes in that month, and every 12 months after. |
| `FUNDER name overhead% [category...]` | Sets a funder's rate, and the categories that it excludes. |
| `AWARD writer/proposal` | Awards a pending proposal, if all of its staff have the time. |
| `DECLINE writer/proposal` | Returns a pending proposal to its writer's drafts. |
| `REVOKE writer/proposal` | Makes an award pending again, which frees its staff's time. |

| Cursors | |
|-|-|
| `BUDGET proposal [years\|months\|staff]` | Costs by grant year, with months or people if you ask, and then the category totals. Empty categories are left out. |
| `CONFLICTS first last [person]` | Each person and month in which awarded and pending effort come to over 100%. |
| `CHECK proposal` | The conflicts that one proposal has a part in. A draft counts as if it were pending. |
| `SHOW proposal` | Its effort and expenses. |
| `PROPOSALS`, `PEOPLE`, `FUNDERS` | Lists. |
| `FETCH cursor [rows]` | The next 100 rows, or up to 1,000, as they were when the cursor was opened. It closes at `left=0`. |
| `CLOSE cursor` | Closes it early. |

After `ERR down` or no reply, a write may or may not have been saved, so look before you go on. Any
other `ERR` changed nothing. NOTES.md has the rules for rounding, and the limits.

## What's proved

- No sequence of commands leaves anyone with awards for more than all of their time in a month. The
  check of a person's time refuses an award only if it would do that.
- In a budget, the months add up to their year and the years to the whole, for each category, for
  overhead and for the total. Each total is its categories plus its overhead.
- A year's overhead is the funder's rate on just the categories that aren't excluded, to the nearest
  cent, and a month's is less than a cent from that. This is for the terms that the budget is priced
  with. Choosing those terms is only tested.
- The effort that's solved for fits the ceiling, and unless it's 100%, another 0.01% wouldn't. That
  no larger effort fits either is only tested.
- The months found to be at risk for a person are exactly those asked about in which their awarded
  and pending effort is over 100%. Gathering those into a report is only tested.
- Looking up or listing proposals never gives a user someone else's draft. That each command asks as
  the right user is only tested.

The proofs rely on the store's library working as it's documented.

Every change is checked, as it's saved, for leaving a submitted proposal's plan and rates alone.

The rest is only tested: the amounts of salaries, raises, benefits and expenses, parsing and
printing, sign-in and roles, cursors, and that confirmed writes survive crashes and power failures.
