# Grant Budget Draft Server

Grant writers at a nonprofit often promise the same employee's time to several funders. This server
lets each writer draft budgets in private, and checks them against what has already been won or
asked for. It applies raises, benefits and each funder's overhead rate, solves for the most effort
that fits an award's ceiling, and shows the months in which pending proposals could overcommit
someone. Clients send it lines of text over TCP, and it saves each change before it confirms it.

## Running it

Build the server, and start it for a writer named Ann, and for Fay in finance:

    stet build
    export TOKENS=ann:change-this-token-ann,fay:change-this-token-fay
    tmp/main --listen 127.0.0.1:7400 --finance fay

`TOKENS` lists everyone who may sign in, as `name:token` pairs. Every user can write proposals.
Those named by `--finance`, which can be repeated, also set pay and funders' terms, and record
awards. There's no TLS, so listen on this machine or behind a tunnel.

- Make each token from 16 random bytes, written as hex. A token with a space is accepted at startup,
  but can't sign in.
- Only an award's own writer can amend it. So when a writer leaves, keep their name in `TOKENS`, and
  give it a new token.

### Keeping the data safe

The data goes in the folder that `DATA` names, or in `data`. If that folder is missing, the server
starts empty. So after the first run, set `DATA_THERE=1`, which makes it refuse to start empty.

To back up, stop the server cleanly with SIGTERM, wait for it to exit, and then copy its folder. The
clean stop is what lets it notice a copy that's incomplete. After a clean stop, a log that's cut
short is refused with exit code 4. After a crash, it opens without the writes that it lost.

Data from before amendments opens as it is, but a build from before them can't open the data
afterwards, so back it up before you upgrade.

## Drafting a proposal

Connect with any client that sends lines, such as `nc 127.0.0.1 7400`. The examples here run in
order on the new server above, with one connection for Fay and one for Ann. `fay>` and `ann>` mark
what each of them types.

Fay enters Maya, who earns 60,000 a year with 25% in benefits, and gets a 3% raise each July. She
also enters the funder Ford, which pays 10% overhead on everything but equipment. Then she records a
project that takes 60% of Maya's time, and awards it at the total in the funder's letter:

    fay> LOGIN change-this-token-fay
    OK user=fay role=finance
    fay> PERSON maya 60000 25 3 2027-07
    OK
    fay> FUNDER ford 10 equipment
    OK
    fay> NEW clinic ford 2026-07 2027-05
    OK
    fay> EFFORT clinic maya 2026-07 2027-05 60
    OK
    fay> SUBMIT clinic
    OK total=45375.00
    fay> AWARD clinic 45375
    OK

Ann drafts a proposal whose grant years begin in April. She asks how much of Maya's time fits its
ceiling, settles on half, and reads the budget. A report opens a cursor, and FETCH gives its rows:

    ann> LOGIN change-this-token-ann
    OK user=ann role=writer
    ann> NEW reading ford 2027-04 2028-09
    OK
    ann> EXPENSE reading van equipment 2027-05 2027-05 20000
    OK
    ann> CEILING reading 85000
    OK
    ann> SOLVE reading maya 2027-04 2028-09
    OK effort=50.98 total=84989.85 free=40.00
    ann> EFFORT reading maya 2027-04 2028-09 50
    OK
    ann> BUDGET reading
    OK cursor=1 rows=3
    ann> FETCH 1
    ROW year year=1 first=2027-04 last=2028-03 salary=30675.00 benefits=7668.75 equipment=20000.00 eligible=38343.75 overhead=3834.38 total=62178.13
    ROW year year=2 first=2028-04 last=2028-09 salary=15681.75 benefits=3920.44 eligible=19602.19 overhead=1960.22 total=21562.41
    ROW total first=2027-04 last=2028-09 salary=46356.75 benefits=11589.19 equipment=20000.00 eligible=57945.94 overhead=5794.60 total=83740.54
    OK left=0

She checks the draft, and finds two months in which it and Fay's project would overcommit Maya:

    ann> CHECK reading
    OK cursor=2 rows=2
    ann> FETCH 2
    ROW conflict person=maya month=2027-04 awarded=60.00 pending=50.00 total=110.00 proposals=ann/reading,fay/clinic
    ROW conflict person=maya month=2027-05 awarded=60.00 pending=50.00 total=110.00 proposals=ann/reading,fay/clinic
    OK left=0

The start slips to November, so she moves the draft. Its effort and expenses go with it and the
conflict is gone, but more of it now comes after Maya's raises. She submits it, and when Ford says
yes, Fay awards it:

    ann> MOVE reading 2027-11
    OK
    ann> SUBMIT reading
    OK total=84793.45
    fay> AWARD ann/reading 84793.45
    OK

### Extending an award

Ann's award now ends in April 2029. Later, Ford gives her three more months, and no more money. She
amends the award from January 2029, which closes the months before that, and spreads what's left
over the longer period:

    ann> AMEND reading reading-2 2029-01 2029-07
    OK
    ann> EFFORT reading-2 maya 2028-12 2029-07 28
    ERR locked the months before 2029-01 are closed
    ann> SOLVE reading-2 maya 2029-01 2029-07
    OK effort=28.44 total=84788.58 free=100.00
    ann> EFFORT reading-2 maya 2029-01 2029-07 28
    OK
    ann> SUBMIT reading-2
    OK total=84562.97

The award keeps Maya's time, and can't be revoked, until Fay awards the amendment in its place:

    fay> REVOKE ann/reading
    ERR pending amendment=ann/reading-2
    fay> AWARD ann/reading-2 84562.97
    OK
    fay> PROPOSALS
    OK cursor=1 rows=3
    fay> FETCH 1
    ROW proposal id=ann/reading status=replaced funder=ford first=2027-11 last=2029-04 ceiling=85000.00 by=ann/reading-2
    ROW proposal id=ann/reading-2 status=awarded funder=ford first=2027-11 last=2029-07 ceiling=84793.45
    ROW proposal id=fay/clinic status=awarded funder=ford first=2026-07 last=2027-05 ceiling=none
    OK left=0

## The protocol

A request is one line of words, and the first has to be `LOGIN token`. A reply ends with a line that
begins `OK` or `ERR code`. Money and percentages have up to two decimal places, and a third is
refused even if it's 0, as in `60.000`. `first` and `last` are months, and both are included. The
categories are salary, benefits, travel, equipment, supplies, contracts, participants and other.

A proposal goes from draft to pending to awarded, and is replaced if an amendment of it is awarded.
A writer changes only their own, by its name, and can read someone else's as `writer/name` once it's
submitted.

| Writers | |
|-|-|
| `NEW proposal funder first last` | Starts a draft. Its grant years count from `first`. |
| `AMEND award proposal from [last]` | Starts a draft that amends your award from that month on. `last` moves its end. |
| `EFFORT proposal person first last percent` | Sets someone's effort in those months. 0 clears it. |
| `EXPENSE proposal label category first last amount` | Spends the amount in each of those months, replacing any expense with that label. |
| `DROP proposal label` | Removes an expense. |
| `CEILING proposal amount` | Limits the total. `none` lifts the limit. |
| `MOVE proposal first` | Makes a draft start in that month, and moves all of its effort and expenses with it. Raises stay on the calendar, so the total may change, even to above the ceiling. |
| `SOLVE proposal person first last` | Gives the most effort, the same in each of those months, that fits the ceiling, and the time that awards leave `free`. It doesn't change the draft. |
| `SUBMIT proposal` | Makes a draft pending, if it fits its ceiling and isn't a stale amendment, and fixes the rates that it's priced at. |
| `WITHDRAW proposal` | Makes a pending proposal a draft again. |
| `DELETE proposal` | Deletes a draft. That frees its name, unless a replaced award gives it as its `by`. |
| `QUIT` | Ends the session. |

| Finance staff | |
|-|-|
| `PERSON name salary benefits% raise% month` | Sets someone's yearly salary. The raise comes in that month, and every 12 months after. |
| `FUNDER name overhead% [category...\|none]` | Sets a funder's rate. Categories replace those that it excludes, `none` by itself clears them, and with neither they stay as they are. A new funder starts with none. |
| `AWARD writer/proposal [total]` | Awards a pending proposal, if it comes to the total that you name and all of its staff have the time. |
| `DECLINE writer/proposal` | Returns a pending proposal to its writer's drafts. |
| `REVOKE writer/proposal` | Makes an award pending again, which frees its staff's time. It's refused while an amendment is pending. |

A writer can withdraw, change and resubmit a proposal after you've read it, so name the total that
you expect. It's compared, to the cent, with the budget as last submitted, which is the figure that
SUBMIT gave and BUDGET shows. If they differ, the reply is `ERR mismatch total=T expected=E`. Only
the total is compared, so a resubmission that costs exactly the same goes through, even with other
staff or months. With no total, AWARD takes the proposal as it stands.

An amendment starts as a copy of its award, with the award's total as its ceiling, and its row ends
`amends=writer/name from=month` until it's awarded. An award can have one at a time.

- It's priced at the award's terms and pay. Only someone who isn't on the award gets today's pay.
- The months before `from` are closed. EFFORT and SOLVE give `ERR locked` if they name one, and so
  do EXPENSE and DROP if they'd change one. To change an expense from `from` on, end it the month
  before, and add the rest under another label.
- MOVE leaves `from` where it is, even outside the new period. It gives `ERR locked` if it would
  take effort or spending out of a closed month, or put any into one.
- The server doesn't look at today's date, so only `from` protects months that are already spent. An
  amendment from its award's first month can change any of them, or put off the whole grant.
- Someone who's only in its closed months still counts toward its limit of 100 people.
- The award still counts in full, so CONFLICTS and CHECK count only what the amendment adds to it,
  for each person and month. SOLVE's `free` and AWARD's `overcommitted` leave the award out.
- AWARD replaces the award in one step, and a total that you name is that of the whole amended
  budget. The old award can still be read, and its row ends `by=writer/name`. That name stays
  taken for that writer, so NEW and AMEND give `ERR exists` even once the proposal is deleted.
- SUBMIT and AWARD both refuse it as `stale` if it spends more than the award in a category that it
  charges overhead on and that the funder now excludes. It keeps the award's terms, so resubmitting
  doesn't help. BUDGET and SOLVE don't check that.
- A draft doesn't stop REVOKE. Its SUBMIT, SOLVE and CHECK give `ERR outdated` whenever its award
  isn't awarded with just the plan and rates that were copied.

| Cursors | |
|-|-|
| `BUDGET proposal [years\|months\|staff]` | Costs by grant year, with months or people if you ask, and then the category totals. Empty categories are left out. |
| `CONFLICTS first last [person]` | Each person and month in which awarded and pending effort come to over 100%. |
| `CHECK proposal [first last [person]]` | The conflicts that one proposal has a part in. A draft counts as if it were pending. |
| `SHOW proposal` | Its effort and expenses. |
| `PROPOSALS`, `PEOPLE`, `FUNDERS` | Lists. |
| `FETCH cursor [rows]` | The next 100 rows, or up to 1,000, as they were when the cursor was opened. It closes at `left=0`, so even one with no rows needs a FETCH or a CLOSE. |
| `CLOSE cursor` | Closes it early. |

After `ERR down` or no reply, a write may or may not have been saved, so look before you go on. If
the connection has only just dropped, the write may still be on its way to the disk. Any other `ERR`
changed nothing. NOTES.md has the rules for rounding, and the limits.

## What's proved, and what's only tested

The compiler proves each statement below for every input, apart from those marked as only tested.
`stet prove --thorough` checks the proofs, and `stet test --thorough --scripts` runs the tests.

The proofs cover the operations behind the commands. These steps around them are only tested:

- reading a request, and passing its proposal, person, months and amounts to the right operation
- saving a draft once it has been edited or moved
- printing and paging the answer, and the limits on sizes

The proofs rely on the store's library working as it's documented, and making one change at a time.
They say nothing of a request that panics, or a write that's refused for lack of memory or disk.

### Nobody's time is awarded twice

- No sequence of commands gives anyone awards for more than all of their time in a month.
- CONFLICTS has a row for each person and month asked about in which all writers' awarded and
  pending effort is over 100%, and adds no others. CHECK does the same for the conflicts that one
  proposal has a part in, even if it's a draft. Building either report fails only if it's too long,
  the user can see no such person or proposal, or the amendment is outdated.
- A grant's time is counted once. An amendment counts for what it adds to its award, and a replaced
  award for nothing.
- SOLVE's `free` is what awards leave of the person's busiest month, not counting an award that the
  draft amends.

It's only tested that the conflicts come in order, aren't repeated and list the right proposals, and
that `free` is for the person and months that were named.

### A budget's figures are right

- A budget has each of its proposal's grant years and months. Its salaries, raises, benefits and
  expenses are what the proposal comes to, with each person's salary and benefits rounded once for
  each grant year. Pricing fails only if raises take a salary over the limit in a month that's
  worked.
- The months add up to their year and the years to the whole, for each category, for overhead and
  for the total. Each total is its categories plus its overhead.
- A draft is priced, solved and submitted at today's terms and pay, except that an amendment keeps
  its award's terms, and the pay of those on the award.
- The effort that SOLVE gives fits the ceiling, and no larger one does. If it finds that none fits,
  none does.
- A moved draft starts in the month that was named, and keeps its length, funder and ceiling.
  Counting from its start, each month has just the effort and spending that it had. At the same
  rates, it costs what it would if it had been typed with those dates, in each grant year and in
  all.
- A move can always be undone straight away, and the draft is then exactly as it was. A move to the
  month that it already starts in changes nothing. Unless it's an amendment, a draft's move is
  refused only if it would end after 2199-12.

It's only tested that EXPENSE and DROP make the edit that was asked for, that the rows of the
`staff` view add up, and that a valid SOLVE isn't refused for another reason.

### Overhead follows the funder's terms

- A year's overhead is the funder's rate on just the categories that aren't excluded, to the nearest
  cent. A month's is less than a cent from that rate.
- Nothing is submitted or awarded with overhead on a category that its funder excludes at that time,
  except an amendment that spends no more there than its award. SUBMIT calls an amendment `stale`
  just when it breaks that rule, whatever its ceiling, so long as it can be priced and isn't
  outdated.
- No command changes a funder's exclusions but a FUNDER that names categories or `none`, and they're
  then just those. Any FUNDER that succeeds sets the rate.

It's only tested which way a month's overhead is rounded, and what a `stale` refusal says.

### Finance awards the budget that was submitted

- No command changes a submitted proposal's contents or rates, or deletes it, before it's a draft
  again, and none changes a replaced award at all. That's also checked as each change is saved.
- Only an AWARD of a proposal makes it an award, and one that succeeds is recorded. No writer's
  command can make an award or undo one.
- If AWARD names a total, the budget that's awarded comes to just that, at the rates that it was
  submitted with. Any other total for a pending proposal is refused as a mismatch, with both
  figures, and changes nothing.
- A pending proposal that can be priced is refused its award only if it would overbook someone,
  doesn't suit its funder's exclusions or has another total than the one named. So an AWARD goes
  through with the right total just when it would with none.

An AWARD that races with a resubmission is only tested.

### An amendment leaves its closed months alone

- An amendment starts with its award's effort and expenses, up to its own end. No command, even
  MOVE, changes them in a month before its `from`, and any run of those months costs what it does in
  the award, in each category and in overhead. This ends once it's awarded. It's then an ordinary
  award, and another amendment, or revoking and withdrawing it, can reopen them.
- An award has at most one amendment. While that's pending, the award stays in force as it was
  copied, and it's replaced in just the change that awards the amendment. SOLVE and CHECK refuse a
  draft that's outdated.
- A pending amendment with its award's period, effort and expenses costs what the award does, and
  passes all of AWARD's checks, whatever has been excluded since.
- No new proposal gets a name that one of its writer's replaced awards gives as its `by`.

These things about amendments are only tested:

- AMEND gives the right first month and ceiling, and SUBMIT straight afterwards gives an amendment
  that changes nothing.
- BUDGET's rows for the closed months are the same as the award's.
- An edit of open months isn't refused, and MOVE is `locked` only if a closed month would change.
- Any other deleted name can be used again.

### Drafts are private

- No report, SOLVE or write gives a different reply or refusal because of another writer's draft,
  whether it's there or what's in it, and no write changes that draft. So an AWARD of it gets the
  same reply as one of a proposal that doesn't exist, whatever total it names.
- A session acts only as its own user, and runs finance commands only in that role.

This doesn't cover how long a reply takes, or a server that runs short of memory or disk, which all
drafts share. It's only tested that sign-in finds the right user and role, and that cursors aren't
shared.

### Crashes and heavy use are only tested

Simulations test that each kind of write, once confirmed, survives crashes and power failures, and
that a crash leaves all of a change or none, even one that replaces an award. Scripts test on the
built server that the largest proposal and amendment don't overflow, that reports still work when
drafts fill the memory, and that one user's cursors and unread replies leave room for everyone
else's.
