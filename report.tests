test "a report says how much of its run was evidence" {
  tally = Tally { selective: 4, matched_everything: 3, matched_nothing: 2, repeats: 1 }
  expect "{Report { findings: [], tally }}" == """
    passed: 0 findings in 10 checks
      4 selective, 3 matched everything, 2 matched nothing, 1 repeats, 0 failed
    """
}
