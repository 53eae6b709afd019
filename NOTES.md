# Notes

## Open questions
None.

## Rules that must always hold
1. A pass never admits an entry outside its accounts, dates or total amount.
2. A report is flagged exactly when one of its figures differs from the filed version.
3. Two open passes that affect the same report are judged by their combined effect.
4. Nothing is posted in a closed period without an open pass, and a pass that has ended stays ended.
5. No pass is issued until everyone who's needed has approved, and nobody's approval is removed or
   weakened by someone else's. Nobody approves their own correction, or a combined effect that their
   own open pass has a part in. That goes for both its author and whoever submitted it, so no
   hand-over gets round this.
6. No correction takes a filed report further from what was filed than its approvers were shown, and
   no part of one moves a report further than they were shown, or than all of it would.
7. Only a client's own people see or change its books, and nothing posted or filed is ever lost.
8. No client is created without the vendor's key. The key is never saved, logged or sent in a reply,
   and it opens no client's books.
9. No period is closed before its last day has ended in the client's country.
10. A repeat is never done twice, however late it comes. Nothing that one client's owner does to its
    list of people changes a reply about another client's books.
11. In a trail, `filed`, `unexplained` and the parts add up to `books`, to the cent. A version's
    `unexplained` never changes, and once the version is replaced, nothing in it does.
12. A correction is outstanding on a report exactly when one of its postings changed that report and
    the report hasn't matched the books since.
13. At any moment, only one person can get or use a correction's pass. A hand-over gives that pass no
    more amount or time, and its record is never lost or changed.
14. No part of a draft, by itself, takes a balance below the `lowest` or above the `highest` that its
    impact shows.
15. No new period has more than 371 days.

## Other rules

**People**
- Nobody has to agree to join a client. An owner can add anyone whose account id they know, and is
  trusted to give roles. Only an owner can remove someone, and can do so even when memory is too full
  for other writes. Nobody's sign-in account can be deleted.
- `POST /clients` checks the vendor's key before its body, and for a repeat too.
- A repeat is answered for as long as its sender is one of that client's people, even with other roles
  or after being removed and added again. For `POST /clients`, that's the client that it created. If
  its key has since been used for another request, it gets `already_done`, and not `key_reused`.

**The books**
- Periods follow one another without gaps or overlaps, so a year-end adjustment period needs a day of
  its own. They're closed in order and for good.
- Accounts, periods, figures and reports can't be removed or changed, apart from a figure's formula.
  A new figure is worked out for the closed periods too.
- A figure is rounded once, to the cent, with halves going away from zero. Then `at_most` applies,
  and last `never_negative`.
- Whoever files a report sends the figures that they filed. If those differ from the books, the
  report is flagged at once. An amendment needs no approval.

**Drafts and approvals**
- A draft can't be edited, has entries only in closed periods, and has an impact only while pending.
- Someone with several roles approves in all of them at once. Someone who once held a correction, but
  didn't submit it, may approve it. Someone whose own open pass has a part in a draft's effect has to
  use or close that pass before approving the draft.
- Until the pass is issued, an approval counts only while its giver has the role, and has to be given
  again if a shift grows or another report is disturbed. An approver who leaves after that doesn't
  end the pass.
- Whoever approves a combined effect approves each earlier pass's part in it, and for rule 6 counts as
  that pass's approver too. Its first approvers aren't asked again, and the passes may be used in any
  order.
- Submitting, approving or handing over a draft, or asking for its pass, gets 409 `books_changed`, and
  can be tried again, if the client's books, filings or open passes change six times running while the
  draft is being traced.

**Passes**
- A correction gets one pass. What's left when it ends takes a new correction. A pass's
  allowance can't be used on another day of the same month, or in the opposite direction.
- Entries whose effects offset each other may have to be posted in one request, since half of a
  draft is refused if it shifts a report further than was approved. A figure that's already further
  than that from the filed version may come closer. A pass's parts are added up, so amending a report
  between them makes no more room. Past its own approvers' shift, part of a pass that's in a combined
  effect may go only as far as all of it would on today's books.
- A pass can't disturb a report that was first filed after the pass was issued. That takes a new
  correction, or a later pass whose approvers were shown the two together.
- An author who's no longer a bookkeeper can't get or use the pass, but may still hand the correction
  over while they have any role. A draft whose `GET` is refused with 422 isn't handed over.

**Trails**
- A report that isn't filed yet has no changes, and entries in one request that cancel out change
  nothing. A figure that one posting changes and another changes back stays in `disturbed`, with 0.
- An ended correction's `to_amend` is as of the request. A list of amendments is always sent whole,
  however many corrections are outstanding.

**Quotas**
- An amount, a figure and an account's movement in one period are each under 10 trillion. A request
  that needs a larger one gets 422, until the entries or the formula are mended. A draft's impact
  needs every period's figures, so one that's too large in an open or future period blocks it, with a
  refusal that names the figure.
- A client may have 6 open passes, 200 people, 2,000 accounts, 360 periods, 200 figures with 2,000
  terms (20,000 with their revisions), 32 reports of 32 figures and 8 approval rules, 100 amendments
  of a filing, a million entries in a period and a million corrections. An entry, a draft or one
  posting under a pass may have 200 lines. One person may create 10,000 clients.
- The 2,000 terms count each figure's longest formula, even a replaced one. Only a revision that's
  replaced before any more periods are closed is dropped, and stops counting.
- The 20 people who may approve one correction include those whose approvals no longer count.
