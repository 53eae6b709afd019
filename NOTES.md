# Notes

## Open questions
The spec is a brief. These are the choices that most deserve the owner's look.
- **Whose approval is needed?** A controller approves every correction. Each report also has the
  client's own rules, such as "a director, from 10,000.00". The roles are a fixed list.
- **What is the size of an effect on a report?** The furthest that any one of its figures could end
  up from the filed version, or from today's books if that's further. So small corrections add up
  until the report is amended.
- **Do two passes that cancel out need less approval?** No. Either one may go unused, so a draft is
  judged by the worst combination of it with the open passes.
- **How narrow is a pass?** It has an allowance for each date, account and side in the draft. It
  may be used in parts, but not on another day of the same month, or in the opposite direction.

## Rules that must always hold
1. A pass never admits an entry outside its accounts, dates or total amount.
2. A report is flagged exactly when one of its figures differs from the filed version.
3. Two open passes that affect the same report are judged by their combined effect.
4. Nothing is posted in a closed period without an open pass, and a pass that has ended stays ended.
5. No pass is issued until everyone who's needed has approved, and nobody approves their own
   correction.
6. No correction takes a filed report further from what was filed than its approvers were shown.
7. Only a client's own people see or change its books, and nothing posted or filed is ever lost.
