// The inspection that's under way, which is kept in the browser, and the report that follows from
// it.
import storage
import ../rules/finding { Finding }
import ../rules/report { Report }
import ../rules/sample

live slot = storage.slot("inspection", sample.inspection())

pub live inspection = @slot.value
pub live levee = @inspection.levee
pub live survey = @levee.survey
pub live report = Report.of(@inspection)

// Returns the finding's number.
pub fn record(entry: Finding) -> Int { @slot.change(it => it.record(entry)) }
