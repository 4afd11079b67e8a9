# Notes

## Open questions about the spec
- **What if pay or a funder's terms change after a proposal is submitted?** Its budget stays as it
  was sent. So a submitted budget can show overhead on a category that the funder has excluded
  since. Such a proposal can't be awarded until it's withdrawn and submitted again. One that's
  already awarded keeps the terms that it was won on.
- **How private is a session?** A draft belongs to the writer who signed in, and is saved, so that a
  dropped connection loses nothing. Once it's submitted, everyone who can sign in sees it. They all
  see salaries too, since any budget gives those away.
- **Is a ceiling for each year or for the whole award?** It's for the whole award, with overhead.
- **Should the most effort that fits stop at the person's free time?** It doesn't. The answer gives
  their free time beside it, and the writer chooses.

## Rules that must always hold
1. Awarded work never takes more than all of a person's time in any month.
2. Overhead is never charged on a category that the funder excludes.
3. Monthly, yearly and category totals agree to the cent.
4. The effort that the server solves for fits the ceiling, and no more would.
5. I'm shown every month in which pending proposals could overcommit someone.
6. Nobody else can see or change my draft.
7. What the server has confirmed isn't lost, and a submitted budget doesn't change.
