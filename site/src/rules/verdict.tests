test "each medal begins at its own percentage, and says what the next one takes" {
  (least, most, words) = each(
    (0, 69, "No medal: bronze takes 70%."),
    (70, 79, "Bronze medal: silver takes 80%."),
    (80, 89, "Silver medal: gold takes 90%."),
    (90, 100, "Gold medal."),
  )
  for percent in least..=most {
    expect Verdict.of(percent, false).words() == words
    expect Verdict.of(percent, true).words() == "Practice: you calmed the storms."
  }
}
