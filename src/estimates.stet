// The route that estimates a month's charges from its readings.
import json { Json }
import server/http { Request, SignedIn }
import server/verbs { Verbs }
import ./billing { Bill, Gaps }
import ./calendar { Month }
import ./records { Records }
import ./state { database }

pub fn add_routes(edit router: http.Router<Text>) {
  router.read("GET /months/:month/estimate", estimate)
}

data Estimate is Json { bill: Bill, gaps: List<Gaps> }

fn estimate(_: SignedIn<Text>, request: Request, month: Month) -> Estimate {
  database.read(request, state => {
    records = Records(state, month)
    bill = billing.bill(records.products, records.usage(), records.period)
    Estimate { bill, gaps: billing.gaps(records) }
  })
}
