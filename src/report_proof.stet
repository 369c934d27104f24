// Why a report makes up no saving.
part of report

proof fn untouched_products_cost_the_same(outcome: Outcome, recorded: Bill, trial: Bill) {
  spec records = outcome.records

  require recorded.is_for(records.products, records.usage(), records.period)
  require trial.is_for(records.products, outcome.usage(), records.period)

  claim every at, (_, product) in records.products {
    if not outcome.plan.touches_any(outcome.jobs, product.partitions) {
      trial.charges[at].amount == recorded.charges[at].amount
    }
  } by {
    if not outcome.plan.touches_any(outcome.jobs, product.partitions) {
      prove every name in product.partitions {
        records.usage().get(name) == outcome.usage().get(name)
      } by {
        untouched_use_is_as_recorded(outcome, name)
      }

      billing.same_use_costs_the_same(
        recorded.charges[at],
        trial.charges[at],
        product,
        records.usage(),
        outcome.usage(),
        records.period,
      )
    }
  }
}
