// Tells Cyrillic that was read as Windows-1252, as "Èâàí" was, from other accents.
import ./characters { Stretch, accent_runs }
import ./stumps

// Finds the runs of accents that may be whole words of it. Stumps aren't, since reading them as
// Cyrillic would invent letters. Nor is any of a text that repeats a stump, since a misreading is
// undone for a whole cell or not at all.
pub fn misread_words(chars: [Char]) -> List<Stretch> {
  runs = accent_runs(chars)
  if runs.any(run => not stumps.repeats_in(chars, run).is_empty()) { return [] }
  runs.filter(run => not stumps.are_of_one_script(chars, run))
}
