# Reviews

## 2027-01-09, after hand-overs (b560653)

**Tried,** on the built server unless it says otherwise:
- 200 random runs against an independent model, with drawn formulas, up to six open passes, partial
  postings, hand-overs, amendments and kills. Every shift, approver, flag and trail was right.
- Ways round rule 5 by hand-overs, also on data from the release before them. 60 races of hand-overs,
  passes, postings and repeats. Strangers, odd amounts, dates, text and paging, and a log cut short.
- In a scene, an expiry after a hand-over and a restart, the clock set back, and late repeats.
- The largest books, with every report filed, 40-character names and amounts in the millions.

### Bugs
The examples use the books of README.md's example.

1. **A repeat is done twice once a day has passed.**
   - Input: add an open March. Beto sends `POST /entries` with `idempotency-key: sale-1`, for a sale
     of 7.00 on 2026-03-05. He sends the same request 25 hours later, as when a Friday's import is
     retried on Monday. This was seen in a scene, with `wait`.
   - Right: his first reply, and one entry. NOTES.md's rule 10 says "A repeat is never done twice",
     and that it gets its first reply "for as long as its sender is one of that client's people".
   - Seen: after 23 hours he gets his first reply. After 25 he gets 201 with a new id and no warning.
     March then has two entries, and `cash` has moved by 14.00.
   - A hand-over does the same. Beto hands A to Carla with a key, and she hands it back. His repeat
     25 hours later makes her the author again, and A has three hand-overs for good.
2. **On the largest books, an impact now and then gets 500.**
   - Input: slow/largest.sh's books, with 40-character names for accounts and periods too, and lines
     of 123,456,789.12. Ask for the impact of a 200-line draft of 12,345,678.91 a line, with four
     passes open. The reply is 73 MB.
   - Right: 200, since all of that is within the quotas, and an approver needs its `stamp`.
   - Seen: 500 `over_cpu`, "ask for less at a time", which a caller can't do. It happened twice in
     about 360 tries, once with three other busy processes on the machine. Trying again works.
3. **A short reply isn't kept for its repeat once the server's memory is half full.**
   - Input: with `STET_MEMORY=128M`, submit drafts of 100 entries with 1,000-byte memos, each with its
     own key, and repeat each at once.
   - Right: the first reply. README.md and NOTES.md allow 409 `already_done` only over 36 MiB.
   - Seen: the 218th draft gets 201, with about 120 KB, and its repeat gets 409 `already_done`, so the
     caller doesn't learn its id. It isn't done twice.

### For the owner to decide
Each of these follows NOTES.md or README.md, and was seen.
- **Half of a draft can move balances that its approver wasn't shown.** A draft moves 1,000,000 from
  `cash` to a new account `bank` in January, and back. Its impact has no `reports` and no `periods`.
  Beto posts the first entry and closes the pass, so every later balance is off by 1,000,000. Only
  filed reports limit a part of a draft. Should the impact show the worst that a part could do?
- **A draft that undoes an open pass can need less approval than if that had been posted.** A is an
  open pass for a February sale of 50,700, which a director approved. B is a February purchase of
  60,000. B's impact has `shift` 0 and `combined_with` `[]`, and needs no director. A and then B are
  posted, and B takes 50,000 off `due`. The same draft needs a director once A is posted.
- **Amending between corrections avoids the director.** Three February sales of 9,000, each followed
  by a filing, raise `due` by 27,000 on Ana's approval alone. She makes the filings too.
- **A closed month needs only a controller until its reports are filed,** even for a sale of 5,000,000.
- **A second approval in a role erases the first.** Xavi is a bookkeeper and a controller. If he
  approves and then Ana does, no record of his approval is left, and he can be handed the pass and
  post it. If Ana approves and then he does, handing him the draft makes it wait for a controller
  again, though the ticket says that approvals carry over.
- **A slip in setting up can't be mended.** A period that ends on 9999-12-31 is accepted, and can then
  never be closed, changed or followed. So is `"restarts": "yaer"`, which no period opens, and a
  formula can't be changed for the periods that have been closed.

### What's called proved
In a scratch copy, `stet prove` still passed when issuing a pass sometimes updated no earlier pass,
and otherwise always updated the first open one. README.md's rules 5 and 6 called that part proved,
and are corrected. So is rule 10, which hid bug 1.

## 2027-01-09, a second look at the same code (010569e)

This one looked where the review above didn't. That one's three bugs weren't tried again.

**Tried,** on the built server unless it says otherwise. All was right, apart from what's listed below.
- Signing up, in and out. One `idempotency-key` across sessions and clients, and another list's cursor.
- 40,000 requests with mangled bodies and reads between them, none of which got a 5xx. Repeated JSON
  fields, control characters, a period in the year 1, and README.md's example as it's printed.
- A million entries in one period from 64 connections, with 31 kills. None that got 201 was lost.
- Full memory, a file that can't grow, and a second server on the same data. Data that's damaged,
  missing, linked, or replaced while in use. Data from the first release, with passes open.
- The largest books with six passes and three roles, four impacts at once, and six postings at once
  that each span 100 periods. 70,000 corrections of one report.
- In scenes, an expiry on a full disk, and an approval that's left for a year.

### Bugs
Both are small, and neither gives a wrong figure or flag.

1. **A pass that has ended opens again, if the clock is set back while the disk is full.**
   - Input: in a scene on `office_after_filing`, get a pass for 1.00 of rent on 2026-01-10. Then
     `set_disk_fault(:full)`, `wait(61m)`, `move_clock(-30m)`, `set_disk_fault(:ok)` and `wait(1m)`.
     Post the entry.
   - Right: 409 `pass_closed`. NOTES.md's rule 4 says "a pass that has ended stays ended".
   - Seen: the correction is `closed` after the 61 minutes, and `open` again at the end. The posting
     gets 201, in a closed month. It takes both faults: if the disk has had room for five minutes
     when the clock is set back, the pass stays ended.
2. **Shortening a formula doesn't free its terms.**
   - Input: a new client with 1,500 accounts adds `assets`, which has a term for each. Its owner
     replaces that formula with one of 100 terms, and then adds `debts`, with 600.
   - Right: 201. NOTES.md allows "2,000 terms (20,000 with their revisions)", and these are 700, or
     2,200 with the one that was replaced. If the program is what was meant, NOTES.md should say so.
   - Seen: 409 `over_quota`, though no period ever used the long formula. 500 terms are accepted.

### For the owner to decide
Each was seen. The amounts are on the books of README.md's example.
- **An approval never runs out.** A draft got its pass 400 days after it was approved, so only the
  pass is temporary. An approval also counts again if its giver is removed and later given the role back.
- **Shifts aren't added up across reports.** With all of 2026 closed and filed, one draft with a sale
  of 9,000 in each month raises `due` by 107,300 in all, and needs no director.
- **A credit that no filed figure shows yet needs only a controller.** A February purchase of 5,000,000
  leaves `due` at 0, so no tax officer or director is asked, though it will offset that much tax later.
  Every draft that disturbs no report also has the same `stamp`, so one for 10.00 approved another for
  5,000,000.
- **A client whose only owner is gone can't get another.** Its controller gets 403 and the vendor's key
  404, so nobody can add a period or remove a person again. No route changes or resets a password.
- **Someone who's removed loses their name in the books.** Entries and corrections have only an id, and
  only the list of current people gives names. So once Beto has left, an auditor can't tell whose they are.
- **Two limits can't be got round.** A trail isn't paged, so after 70,000 corrections of a report with
  32 figures it always gets 507 `over_memory` (65,000 work, and the quota is a million). And a period
  with a million entries can't be corrected: the pass is issued, and its posting gets 409 `over_quota`.
- **Stop the server before restoring its data.** When the data folder was swapped for a copy under a
  running server, the next entry got 201 and was missing after a restart. Those after it got 503.
