// A pass's limits: how far its postings may take each filed report, and who approved that.
part of corrections

// `cleared` is how far the pass may take each report from its filed version. It starts as `own`,
// which its approvers were shown, and rises when a combined effect is approved for a later pass.
// `later_approvers` approved those later passes. `is_in_trails` is set by the pass's first posting.
// The defaults are for older data, which older_data.stet lists.
pub data Grant {
  pass: Pass,
  cleared: Map<FilingId, Money>,
  own: Map<FilingId, Money> = Map(),
  is_in_trails: Bool = false,
  later_approvers: List<Text>? = none,
}

pub Grant is store.Row { is_in_trails as "is_traced" }

fn Grant.keeps_within_approval(self, filing: Filing, figures: PostingFigures) -> Bool {
  claim result == @keeps_within_approval_spec(filing, figures)

  if not impact.tells_apart(filing, figures.before, figures.after) { return true }
  cleared = @cleared.get(filing.id) else return false

  // A later pass may go unused, so what was approved for it is no room for half of this one's
  // draft.
  room = min(cleared, max(@own.get(filing.id) else 0, impact.distance(filing, figures.used_up)))
  filing.figures.all(filed => {
    was = (figures.before[filing.id.period][filed.figure] - filed.value).abs()
    (figures.after[filing.id.period][filed.figure] - filed.value).abs() <= max(room, was)
  })
}

// Whether the posting leaves the filing's figures alone, or each ends up no further from what was
// filed than it is today, or than this grant allows.
spec fn Grant.keeps_within_approval_spec(self, filing: Filing, figures: PostingFigures) -> Bool {
  every filed in filing.figures {
    off = cents_off(figures.after, filing.id, filed)
    match @cleared.get(filing.id) {
      none => cents(figures.after, filing.id, filed.figure)
        == cents(figures.before, filing.id, filed.figure)
      some(cleared) => off <= cents_off(figures.before, filing.id, filed)
        or (off <= cleared.units
          and (off <= (@own.get(filing.id)?.units else 0)
            or any other in filing.figures { off <= cents_off(figures.used_up, filing.id, other) }))
    }
  }
}

// `keeps_within_approval` measures from the filed version, which may be amended or already far from
// the books.
fn Grant.keeps_within_reach(self, filing: Filing, figures: PostingFigures) -> Bool {
  claim result == @keeps_within_reach_spec(filing, figures)

  period = filing.id.period
  reach = max(@own.get(filing.id) else 0, impact.gap(filing, figures.used_up, figures.unused))
  filing.figures.all(filed => {
    after = figures.after[period][filed.figure]
    after == figures.before[period][filed.figure]
      or (after - figures.unused[period][filed.figure]).abs() <= reach
  })
}

// Whether each figure that the posting changes ends up no further from where it would be without
// the pass than the pass's own shift, or than the whole pass would move the report. So the parts of
// a pass are added up, whatever has been filed or posted between them.
spec fn Grant.keeps_within_reach_spec(self, filing: Filing, figures: PostingFigures) -> Bool {
  every filed in filing.figures {
    moved = cents_apart(figures.after, figures.unused, filing.id, filed.figure)
    cents_apart(figures.after, figures.before, filing.id, filed.figure) == 0
      or moved <= (@own.get(filing.id)?.units else 0)
      or any other in filing.figures {
        moved <= cents_apart(figures.used_up, figures.unused, filing.id, other.figure)
      }
  }
}

// Whether each limit is the greater of what it was and what has now been approved.
pub spec fn Grant.is_raised(self, was: Grant, approved: [Disturbance]) -> Bool {
  every id, limit in @cleared {
    was.cleared.get(id) == some(limit) or any it in approved { it.id == id and it.shift == limit }
  }
    and every id, earlier in was.cleared { @cleared.get(id) is some(limit) and limit >= earlier }
    and every it in approved { @cleared.get(it.id) is some(limit) and limit >= it.shift }
}

pub fn Grant.has_later_approver(self, member: Str) -> Bool {
  @later_approvers is some(members) and members.has(member)
}

fn Grant.keeps_approvers_of(self, was: Grant) -> Bool {
  match was.later_approvers {
    none => @later_approvers is none
    some(earlier) => @later_approvers is some(members) and earlier.all(it => members.has(it))
  }
}

// Older data: whether the pass had posted before there were trails.
pub fn Grant.has_postings_before_trails(self) -> Bool { @pass.spent > 0 and not @is_in_trails }
