// Lets a test write its times as people do.
import ../rules/span { Span }
import ../timestamps

pub fn at(text: Str) -> Int { timestamps.parse(text) else panic("not a time") }

pub fn during(from: Str, to: Str) -> Span { Span { from: at(from), to: at(to) } }
