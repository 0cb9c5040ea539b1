test "a read has an id, letters and a score for each" {
  parsed = parse("run1:7 ACGTN !5I~#") else panic("refused")
  expect parsed.id == "run1:7" and parsed.letters == "ACGTN" and parsed.scores == "!5I~#"
}

test "a read with a part that's missing or badly written is malformed" {
  text = each(
    "",
    "r1",
    "r1 ACGT",
    "r1  ",
    " ACGT IIII",
    "r1 ACGT III",
    "r1 ACGT IIIII",
    "r1 ACGT II I",
    "r1 ACGT II\rI",
    "r1 ACGU IIII",
    "r1 acgt IIII",
    "r\t1 ACGT IIII",
    "é ACGT IIII",
  )
  expect parse(text) is none
}

expect parse("{"r".repeat(256)} A I") is not none
expect parse("{"r".repeat(257)} A I") is none
