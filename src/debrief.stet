// The debrief: how well needs were met, and what lay behind each shortage.
import json { Json }
import server/http { Request, SignedIn }
import server/verbs { Verbs }
import ./access
import ./blame { Gap }
import ./ledger { Account }
import ./report { Report }
import ./shelf { Month }
import ./shortages { Shortage }
import ./state { database }

// A page ends with the month that brings it to this many shortages.
const page_size = 100

pub fn add_routes(edit router: http.Router<Text>) {
  router.read("GET /exercises/:id/debrief", show)
}

data Service is Json { needed: Int = 0, issued: Int = 0 }

data Missing is Json {
  late: Int = 0,
  out_of_date: Int = 0,
  elsewhere: Int = 0,
  never_bought: Int = 0,
}

data ShortMonth is Json { month: Int, emergency: Bool, shortages: List<Shortage> }

// `service` is by supply, and `missing` and `accounts` are by item. Those three cover the whole
// exercise on every page. `next` is the month that the next page starts from.
data Debrief {
  service: Map<Text, Service> = Map(),
  missing: Map<Text, Missing> = Map(),
  accounts: Map<Text, Account>,
  months: List<ShortMonth> = [],
  next: Int? = none,
}

Debrief is Json { writes_null = true }

data Wanted is http.Query { from: Month = 1 }

fn show(caller: SignedIn<Text>, request: Request, id: Str, wanted: Wanted) -> Debrief {
  database.read(request, state => {
    viewer = access.viewer_for(state, caller, id)
    var debrief = Debrief { accounts: viewer.whole_game(state, game => game.accounts()) }
    viewer.each_report(state, (month, report) => {
      debrief.add_to_totals(report)
      if month >= wanted.from { debrief.add_to_page(month, report) }
    })

    debrief
  })
}

fn Debrief.add_to_totals(edit self, report: Report) {
  for _, depot in report.depots {
    for outcome in depot.needs {
      edit service = @service.get_or_insert(outcome.supply, Service {})
      service.needed += outcome.needed
      service.issued += outcome.issued
    }
  }

  for shortage in report.shortages {
    for gap in shortage.gaps { @missing.get_or_insert(gap.item, Missing {}).add(gap) }
  }
}

fn Missing.add(edit self, gap: Gap) {
  @never_bought += gap.never_bought
  for finding in gap.causes {
    match finding.cause {
      :late => @late += finding.quantity
      :out_of_date => @out_of_date += finding.quantity
      :elsewhere => @elsewhere += finding.quantity
    }
  }
}

fn Debrief.add_to_page(edit self, month: Int, report: Report) {
  if report.shortages.is_empty() or @next is not none { return }
  if @months.sum(listed => listed.shortages.size) >= page_size {
    @next = month
  } else {
    @months.push(ShortMonth { month, emergency: report.emergency, shortages: report.shortages })
  }
}
