// The debrief: how well needs were met, and what lay behind each shortage.
import format
import json { Json }
import server/http { Request, SignedIn }
import server/verbs { Verbs }
import ./access
import ./blame { Cause, Gap }
import ./demand { Demand }
import ./ledger { Account }
import ./report { Outcome, Report }
import ./requests { Asked }
import ./shelf { Month }
import ./shortages { Shortage }
import ./state { database }

// A page ends with the month that brings it to this many shortages.
const page_size = 100

pub fn add_routes(edit router: http.Router<Text>) {
  router.read("GET /exercises/:id/debrief", show)
}

data Service is Json { needed: Int = 0, issued: Int = 0 }

data Missing is Json {
  late: Int = 0,
  out_of_date: Int = 0,
  elsewhere: Int = 0,
  never_bought: Int = 0,
}

// `asked` is left out of a month that was resolved before requests stayed open.
data GapView is Json { gap: format.Flat<Gap>, asked: Asked? }

data ShortageView is Json {
  depot: Text,
  supply: Text,
  needed: Int,
  short: Int,
  gaps: List<GapView>,
}

data ShortMonth is Json { month: Int, emergency: Bool, shortages: List<ShortageView> }

// `service` is by supply, and `missing`, `demand` and `accounts` are by item. Those four cover the
// whole exercise on every page. `next` is the month that the next page starts from.
data Debrief {
  service: Map<Text, Service> = Map(),
  missing: Map<Text, Missing> = Map(),
  demand: Map<Text, Demand>,
  accounts: Map<Text, Account>,
  months: List<ShortMonth> = [],
  next: Int? = none,
}

Debrief is Json { writes_null = true }

data Wanted is http.Query { from: Month = 1 }

fn show(caller: SignedIn<Text>, request: Request, id: Str, wanted: Wanted) -> Debrief {
  database.read(request, state => {
    viewer = access.viewer_for(state, caller, id)
    var debrief = viewer.whole_game(state, game => {
      Debrief { demand: demand.by_item(game), accounts: game.accounts() }
    })

    viewer.each_report(state, (month, report) => {
      debrief.add_to_totals(report)
      if month >= wanted.from { debrief.add_to_page(month, report) }
    })

    debrief
  })
}

fn Debrief.add_to_totals(edit self, report: Report) {
  for _, depot in report.depots { add_outcomes(edit @service, depot.needs) }
  for shortage in report.shortages { add_gaps(edit @missing, shortage.gaps) }
}

fn add_outcomes(edit totals: Map<Text, Service>, outcomes: [Outcome]) {
  // Each outcome is counted once, under its own supply.
  claim every supply: Text {
    (totals.get(supply)?.needed else 0)
        == ((old totals).get(supply)?.needed else 0)
          + outcomes.sum(it => if it.supply == supply { it.needed } else { 0 })
      and (totals.get(supply)?.issued else 0)
        == ((old totals).get(supply)?.issued else 0)
          + outcomes.sum(it => if it.supply == supply { it.issued } else { 0 })
  }

  for outcome in outcomes {
    edit service = totals.get_or_insert(outcome.supply, Service {})
    service.needed += outcome.needed
    service.issued += outcome.issued
  }
}

// A `cause` of none stands for `never_bought`.
spec fn Missing.due_to(self, cause: Cause?) -> Int {
  match cause {
    some(:late) => @late
    some(:out_of_date) => @out_of_date
    some(:elsewhere) => @elsewhere
    none => @never_bought
  }
}

spec fn share_of(gap: Gap, cause: Cause?) -> Int {
  known = cause else return gap.never_bought
  gap.causes.sum(finding => if finding.cause == known { finding.quantity } else { 0 })
}

spec fn total_of(totals: Map<Text, Missing>, item: Str, cause: Cause?) -> Int {
  if totals.get(item) is some(missing) { missing.due_to(cause) } else { 0 }
}

fn add_gaps(edit totals: Map<Text, Missing>, gaps: [Gap]) {
  // Each missing unit is counted once, under its own item and cause.
  claim every item: Text, cause: Cause? {
    total_of(totals, item, cause)
      == total_of(old totals, item, cause)
        + gaps.sum(gap => if gap.item == item { share_of(gap, cause) } else { 0 })
  }

  for gap in gaps { totals.get_or_insert(gap.item, Missing {}).add(gap) }
}

fn Missing.add(edit self, gap: Gap) {
  claim every cause: Cause? {
    @due_to(cause) == (old self).due_to(cause) + share_of(gap, cause)
  }

  @never_bought += gap.never_bought
  for finding in gap.causes {
    match finding.cause {
      :late => @late += finding.quantity
      :out_of_date => @out_of_date += finding.quantity
      :elsewhere => @elsewhere += finding.quantity
    }
  }
}

fn Debrief.add_to_page(edit self, month: Int, report: Report) {
  if report.shortages.is_empty() or @next is not none { return }
  if @months.sum(listed => listed.shortages.size) >= page_size {
    @next = month
  } else {
    shortages = report.shortages.map(shortage => view(shortage, report))
    @months.push(ShortMonth { month, emergency: report.emergency, shortages })
  }
}

fn view(shortage: Shortage, report: Report) -> ShortageView {
  Shortage { depot, supply, needed, short, gaps } = shortage
  views =
    gaps.map(gap => GapView { gap: format.Flat(gap), asked: report.asked.get((depot, gap.item)) })
  ShortageView { depot, supply, needed, short, gaps: views }
}
