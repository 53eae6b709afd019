// A correction, from its draft to the end of its pass.
import ./books { Books }
import ./clients { Role }
import ./impact { Disturbance }
import ./journal { Batch, Memo }
import ./money { Money }
import ./reports { Report }

pub data Correction { author: Text, submitted_at: Moment, reason: Memo, draft: Batch }

// Whether this role has to approve a correction that shifts the report by so much.
pub fn needs(report: Report, shift: Money, role: Role) -> Bool {
  role is :controller or report.approvals.any(rule => rule.role == role and shift >= rule.from)
}

// A controller approves every correction, even one that disturbs no report.
pub fn approvers(books: Books, found: [Disturbance]) -> List<Role> {
  Role.all.filter(role => {
    role is :controller or found.any(it => needs(books.reports[it.id.report], it.shift, role))
  })
}
