// The inks that most shops stock, so that typing a name is enough to get its swatch.
import ./orders { Swatch }

const inks: List<(Text, Text)> = [
  ("White", "#ffffff"), ("Cream", "#f5e9cf"), ("Yellow", "#fde047"), ("Gold", "#eab308"),
  ("Orange", "#f97316"), ("Red", "#dc2626"), ("Maroon", "#7f1d1d"), ("Pink", "#ec4899"),
  ("Purple", "#7e22ce"), ("Navy", "#1e3a8a"), ("Blue", "#2563eb"), ("Teal", "#0d9488"),
  ("Green", "#16a34a"), ("Brown", "#78350f"), ("Gray", "#6b7280"), ("Black", "#111111"),
]

pub fn starting_with(typed: Str) -> List<Text> {
  start = typed.trim().lower_ascii()
  inks.map(((name, _)) => name).filter(name => name.lower_ascii().starts_with(start))
}

pub fn swatch_for(typed: Str) -> Swatch? {
  (_, swatch) = try inks.first_where(((name, _)) => name.equals_no_case_ascii(typed.trim()))
  Swatch.of(swatch)
}

expect swatch_for(" navy") == "#1e3a8a" and swatch_for("PMS 286") is none
expect starting_with("gR") == ["Green", "Gray"]
expect starting_with("").all(name => swatch_for(name) is not none)
