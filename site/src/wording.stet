// How the page puts things into words.
import ./rules/finding { Finding }
import ./rules/span { Span }
import ./rules/survey { Survey }

pub fn feet(count: Int) -> Text { "{count.with_commas()} ft" }

pub fn stations(span: Span, line: Survey) -> Text {
  "{line.label(span.from)} to {line.label(span.to, facing: :back)}"
}

pub fn title(entry: Finding) -> Text { "#{entry.id} {entry.condition.label}" }
