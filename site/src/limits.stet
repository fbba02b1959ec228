// The ends of a range of whole numbers, both of which are in it. A type's rule and the field that
// it's typed in share one of these, so that a limit is written only once.
pub data Limits { least: Int, most: Int }

pub fn Limits.has(self, number: Int) -> Bool { @least <= number <= @most }

pub fn Limits.phrase(self) -> Text { "from {@least.with_commas()} to {@most.with_commas()}" }
