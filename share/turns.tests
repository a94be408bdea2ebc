import ./workdays { every_day }

fn spans(free_from: [Int], lengths: [Int]) -> Text {
  lay_out(free_from, lengths.map(days => Length { days, kind: :calendar }), every_day())
    .map(turn => "{turn.first}-{turn.last}")
    .join(" ")
}

expect spans([1], []) == ""
expect spans([1], [3, 1, 2]) == "1-3 4-4 5-6"

// With several openings, a long turn holds up only one of them.
expect spans([1, 1], [10, 2, 2]) == "1-10 1-2 3-4"
expect spans([6, 1], [5, 2, 2]) == "1-5 6-7 6-7"
