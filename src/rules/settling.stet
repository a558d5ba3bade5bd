// What an engineer may decide about a failure.
import sql { Row }

// An `error` is a mistake in measuring or entering, and a `waiver` is the customer's acceptance.
pub type Decision = rework | scrap | error | waiver
pub Decision is Row
