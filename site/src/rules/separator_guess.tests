test "the separator is guessed" {
  expect guess_separator("a,b\nc,d\n\n") == :comma
  expect guess_separator("Customers\na,b\nc,d") == :comma
  expect guess_separator("name;paid\nLee, Al;1,5") == :semicolon
  expect guess_separator(each("Lee, Al\t1\nLi, Bo\t2", "a\nb\nc\td")) == :tab
  expect guess_separator(each("", "Ren&eacute;e\nJos&eacute;", "Al\nLi, Bo\nCy")) == :line
}

test "a sep= line settles the guess, if it's the first and has nothing else" {
  expect guess_separator(
    "{each("", "\u{feff}")}sep=|{each("\n", "\r\n", "\r")}a,b\nc,d\ne,f",
    file_name: "a.csv",
  ) == :bar
  expect guess_separator("sep=\t") == :tab
  expect guess_separator(
    "{each("sep=", "sep=:", "sep=| ", "sep=||", " sep=|", "SEP=|", "\nsep=|")}\na,b\nc,d\ne,f"
  ) == :comma
}

test "the first line is only left out of the guess if it would be Lines only" {
  expect guess_separator("a,b\nc,d;e\nf,g;h") == :comma
  expect guess_separator("Customers; May\nName;City;Zip\nAl;Ulm;1", file_name: "a.csv")
    == :semicolon
  titles = "Customers; May\nBy Al; Bo; Cy; Di\n"
  expect guess_separator(titles + "Name;City;Zip\nAl;Ulm;1") == :semicolon
  expect guess_separator(titles + "Name;City;Zip") == :line
}

test "a name that ends in .csv decides only where the text doesn't" {
  expect guess_separator("a\nb", file_name: each("a.csv", "a.CsV", ".csv")) == :comma
  expect guess_separator("a\nb", file_name: each("a.txt", "a.csv.txt", "csv", "")) == :line
  expect guess_separator("a;b\nc;d", file_name: "a.csv") == :semicolon
}

test "more rows of the same don't change the guess, wherever its sample ends" {
  set_time_limit(120s)
  (start, filler, end) =
    each(("Lee, Al\t", "x", "\ty"), ("1,5;", "x", ";y"), ("a,\"", "a line of a note\n", "\",y"))
  for size in [90, 91, 92, 100, 300] {
    row = "{start}{filler.repeat(size)}{end}\n"
    expect guess_separator(row.repeat(400)) == guess_separator(row.repeat(2))
  }
}

// How many tabs, semicolons, commas and bars a row has.
type FewSigns = Size where it <= 2
type Signs = (Bool, FewSigns, FewSigns, FewSigns)
type FewRows = List<Signs> where it.size <= 3

const with_columns: List<Separator> = [:tab, :semicolon, :comma, :bar]

// README.md's rule, worked out from the counts and not from the text.
fn splits_most_rows_alike(rows: [List<Size>]) -> Separator? {
  var best: Separator? = none, most = rows.size / 2
  for at, separator in with_columns {
    for signs in 1..=2 {
      alike = rows.count(row => row[at] == signs)
      if alike > most { (best, most) = (some(separator), alike) }
    }
  }

  if best is none and rows.any(row => row[0] > 0) { :tab } else { best }
}

test "the separator that splits the most rows alike wins, whatever the first rows have" (
  top: FewRows,
  usual: Signs,
  bottom: FewRows,
  is_long: Bool,
) {
  // In a long list, the winner may be ahead by less than one row in a hundred.
  rows: List<List<Size>> = (top + List.filled(if is_long { 400 } else { 2 }, usual) + bottom).map(
    ((has_tab, semicolons, commas, bars)) => [if has_tab { 1 } else { 0 }, semicolons, commas, bars]
  )
  lines = rows.map(
    row => "a" + List.filled_by(4, at => "{with_columns[at].text}a".repeat(row[at])).join("")
  )
  expect guess_separator(lines.join("\n"))
    == (splits_most_rows_alike(rows) else splits_most_rows_alike(rows[1..]) else :line)
}

test "one row can decide the guess in a long list" {
  expect guess_separator("Export,2027\nName,Tags,No\n" + "Al,a;b,1\n".repeat(1000)) == :comma
  expect guess_separator("a\n".repeat(200) + "a,b\n".repeat(201)) == :comma
  expect guess_separator("a,b\n".repeat(200) + "a\n".repeat(200)) == :line
}
