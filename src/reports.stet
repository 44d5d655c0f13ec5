// The routes by which staff report a mold's destruction, and a witness confirms it.
import json { Json }
import server/http { Created, Reply, Request, Response, SignedIn }
import server/verbs { Verbs }
import ./paging { Listing, Wanted, listing }
import ./rows { Report, ReportStatus, VisibleWords }
import ./state { database, State, Subject }
import ./views { Named, StatementView, named, statement_view }

pub fn add_routes(edit router: http.Router<Text>) {
  router.read("GET /editions/:id/reports", list_of_edition)
  router.read("GET /reports/pending", list_pending)
  router.write("POST /molds/:id/reports", add)
  router.write("POST /reports/:id/confirmation", confirm)
  router.write("POST /reports/:id/withdrawal", withdraw)
}

// This has the edition's title and artist and the mold's label, since a witness can't look those
// up.
data ReportView is Json {
  id: Text,
  edition: Text,
  edition_title: Text,
  artist: Named,
  mold: Text,
  mold_label: Text,
  status: ReportStatus,
  account: StatementView,
  evidence: StatementView?,
  withdrawal: StatementView?,
}

fn view(state: State, id: Str, report: Report) -> ReportView {
  claim state.is_artist_of(report.edition, result.artist.id, result.artist.name)

  Subject { artist, edition_title, mold_label } = state.subject_of(report)
  ReportView {
    id,
    edition: report.edition,
    edition_title,
    artist: named(state, artist),
    mold: report.mold,
    mold_label,
    status: report.status(),
    account: statement_view(state, report.account),
    evidence: report.evidence().map(evidence => statement_view(state, evidence)),
    withdrawal: report.withdrawal().map(reason => statement_view(state, reason)),
  }
}

fn list_of_edition(
  caller: SignedIn<Text>,
  request: Request,
  id: Str,
  wanted: Wanted,
) -> Listing<ReportView> {
  database.read(request, state => {
    page = state.reports_for(caller, id, wanted)
    listing(page, (report_id, report) => view(state, report_id, report))
  })
}

fn list_pending(caller: SignedIn<Text>, request: Request, wanted: Wanted) -> Listing<ReportView> {
  database.read(request, state => {
    listing(state.pending_reports_for(caller, wanted), (id, report) => view(state, id, report))
  })
}

data NewReport is Json { account: VisibleWords }

fn add(caller: SignedIn<Text>, request: Request, id: Str, new: NewReport) -> Response {
  database.write(request, caller, (state, tx) => {
    report_id = tx.new_id()
    report = state.report_destruction(tx, report_id, id, new.account)
    Created(view(state, report_id, report)).respond()
  })
}

data Confirmation is Json { evidence: VisibleWords }

fn confirm(caller: SignedIn<Text>, request: Request, id: Str, given: Confirmation) -> Response {
  database.write(request, caller, (state, tx) => {
    report = state.confirm_destruction(tx, id, given.evidence)
    http.json_of(200, view(state, id, report))
  })
}

data Withdrawal is Json { reason: VisibleWords }

fn withdraw(caller: SignedIn<Text>, request: Request, id: Str, given: Withdrawal) -> Response {
  database.write(request, caller, (state, tx) => {
    report = state.withdraw_report(tx, id, given.reason)
    http.json_of(200, view(state, id, report))
  })
}
