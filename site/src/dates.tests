test "a line is cut at each date, and at each word that's picked" {
  stretches = cut_out("1 2 3rd May 1984 3 DOB:03/05/1984-4 skip 5", word => word == "skip")
  expect stretches.map(it => it.trim()) == ["1 2", "3 DOB:", "-4", "5"]
}

test "a date that's only figures and spaces is known, but isn't cut out" {
  expect is_date("20 12 1984") and not is_date("45 20 12 1984")
  expect cut_out("20 12 1984", _ => false).map(it => it.trim()) == ["20 12 1984"]
}
