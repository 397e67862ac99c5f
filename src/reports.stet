// A designer saves the findings as a report, and a reviewer approves or rejects it.
import error
import json { Json }
import sql { Row }
import server/db { Page, Tx }
import server/http { Created, SignedIn }
import server/owned
import server/row
import server/row_ids { Id }
import server/verbs { Verbs }
import ./access { Bearer, Designer, Reports, Reviewer, Roads }
import ./findings
import ./locks

pub fn add_routes(edit router: http.Router<Bearer>) {
  router.read("GET /reports", list_reports)
  router.with(findings.limits, group => {
    group.query("GET /reports/:id", show_report)
    group.with(locks.write_limits, inner => {
      inner.change_after("POST /reports", draft_report, add_report)
    })

    group.with(http.Options { time_limit: locks.approval_time }, inner => {
      inner.change("POST /reports/:id/review", review)
    })
  })
}

type Status = pending | approved | rejected
Status is Row

data Report is Json, Row {
  id: Id<Reports>,
  road_id: Id<Roads>?,
  status: Status,
  created_by: Int,
  created_at: Moment,
  reviewed_by: Int?,
  reviewed_at: Moment?,
  comment: Text?,
}

// The findings are kept as the JSON that was shown, so no later version can read them differently.
data Stored is Row { report: Report, findings: Text }

fn Stored.is_current(self, edit tx: Tx) -> Bool {
  json.encode(findings.current(edit tx, @report.road_id)) == @findings
}

data NewReport is Json { road_id: Id<Roads>? = none }

data Draft { road_id: Id<Roads>?, findings: Text }

// A snapshot has the data as it stood at one moment, and neither waits for a write nor holds one
// up.
fn draft_report(_: Designer, take _key: http.CallKey, new: NewReport) -> Draft {
  shown = db.snapshot(tx => findings.current(edit tx, new.road_id))
  Draft { road_id: new.road_id, findings: json.encode(shown) }
}

fn add_report(designer: Designer, edit tx: Tx, draft: Draft) -> Created<Report> {
  // A long report has no memory to spare for `returning *`, which would send its findings back.
  Created(row.required(tx.execute_one<Report>("""
    insert into {designer.reports()} (road_id, findings, created_by)
    values ({draft.road_id}, {draft.findings}, {designer.id})
    returning id, road_id, status, created_by, created_at, reviewed_by, reviewed_at, comment
    """)))
}

data StatusFilter is http.Query { status: Status? = none }

fn list_reports(
  _: SignedIn<Bearer>,
  filter: StatusFilter,
  paging: owned.Wanted<100>,
) -> Page<Report> {
  var rows = access.reports()
  if filter.status is some(status) { rows = rows.where("status = {status}") }
  db.page<Report>(rows, "id", paging.page())
}

data FullReport is Json { report: Report, is_current: Bool, findings: json.RawJson }

fn show_report(_: SignedIn<Bearer>, edit tx: Tx, id: Id<Reports>) -> FullReport {
  stored = error.found(tx.find<Stored>(access.reports(), id))
  FullReport {
    report: stored.report,
    is_current: stored.is_current(edit tx),
    findings: json.try_decode<json.RawJson>(stored.findings)
      else panic("findings are saved as JSON"),
  }
}

table Decision | status: Status {
  approve      | :approved
  reject       | :rejected
}

type Comment = Text where 1 <= it.char_count() <= 10_000
data Review is Json { decision: Decision, comment: Comment? = none }

fn review(reviewer: Reviewer, edit tx: Tx, id: Id<Reports>, given: Review) -> Report {
  // A report is only approved once it's been found to match the data.
  claim before save_review(_, _, _, saved) {
    saved.decision is :reject or Stored.is_current returned true
  }

  // That data can't change between the check and the commit.
  claim before Stored.is_current(_, _) { locks.for_approval returned _ }

  stored = error.found(tx.find_for_update<Stored>(reviewer.reports(), id))
  if stored.report.status is not :pending {
    fail error.conflict("That report is already {stored.report.status}.", code: "already_reviewed")
  }

  if given.decision is :approve {
    locks.for_approval(reviewer, edit tx)
    if not stored.is_current(edit tx) {
      fail error.conflict(
        "The findings have changed since that report was saved. A designer has to save a new one.",
        code: "out_of_date",
      )
    }
  }

  save_review(reviewer, edit tx, id, given)
}

fn save_review(reviewer: Reviewer, edit tx: Tx, id: Id<Reports>, given: Review) -> Report {
  row.required(tx.execute_one<Report>("""
    update {reviewer.reports()}
    set status = {given.decision.status}, comment = {given.comment},
      reviewed_by = {reviewer.id}, reviewed_at = now()
    where id = {id} returning *
    """))
}
