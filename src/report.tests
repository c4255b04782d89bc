test "one flaw costs the third star" {
  score = Report { planned: 400, sound: 399, slumps: 1, seams: 0, missing: 0 }.score()
  expect score == 99 and stars(score) == "★★☆"
}

test "the stars and the verdict change at 60, 90 and 100, and nowhere else" {
  for score in 0..=100 {
    earned = [60, 90, 100].count(needed => score >= needed)
    expect stars(score) == "★".repeat(earned) + "☆".repeat(3 - earned)
    expect verdict_for(score, true).text
      .starts_with(["Condemned", "It stands", "It passes", "Flawless"][earned])
  }
}

test "an unfinished house gets a finished one's verdict, unless that's a pass" {
  for score in 0..100 {
    expect verdict_for(score, false)
      == if score >= 90 { :unfinished } else { verdict_for(score, true) }
  }
}
