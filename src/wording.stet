// Writes numbers for the report and for messages.
import ./geometry { to_meters }

pub fn meters(length: Int) -> Text { "{(to_meters(length) * 1000.0).round() / 1000.0}" }

pub fn counted(count: Int, one: Str, many: Str) -> Text {
  "{count.with_commas()} {if count == 1 { one } else { many }}"
}
