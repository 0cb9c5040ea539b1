import ./fixtures { pair }

expect distance("ACGT", "ACGT") == 0
expect distance("ACGT", "TCGN") == 2
expect distance("ACGT", "CGTA") == 4

test "errors are allowed in each tag, and not pooled" {
  wanted = pair("AAAA", "CCCC")
  expect pair("AAAT", "CCCT").matches(wanted, 1)
  expect not pair("AATT", "CCCC").matches(wanted, 1)
  expect not pair("AAAA", "CCNN").matches(wanted, 1)
}

test "samples need one tag that differs by more than their errors together" {
  wanted = pair("AAAA", "CCCC")
  expect confusion(wanted, 1, pair("AATT", "CCGG"), 1) == pair("AATA", "CCGC")
  expect confusion(wanted, 1, pair("AATT", "CCGG"), 0) is none
  expect confusion(wanted, 1, pair("AAAA", "CGGG"), 1) is none
  expect confusion(wanted, 0, wanted, 0) == wanted
}
