import ./testing/samples { day, electrical, logged }

test "each employer is listed once, with the most hours first" {
  records = [
    logged(1, 0, 5, employer: "Amp"),
    logged(9, 1, 4, employer: "Volt"),
    logged(2, 0, 3, employer: "Volt"),
    logged(3, 0, 1, employer: "Volt"),
  ]
  expect find(electrical, records, 0) == [
    Lead { employer: "Volt", kinds: [1, 0], hours: 8, latest: day(9) },
    Lead { employer: "Amp", kinds: [0], hours: 5, latest: day(1) },
  ]
  expect find(electrical, records, 1)
    == [Lead { employer: "Volt", kinds: [1], hours: 4, latest: day(9) }]
}

test "an unsigned or empty record isn't evidence of an offer" {
  records = [logged(1, 0, 5, is_signed: false, employer: "Amp"), logged(1, 0, 0, employer: "Volt")]
  expect find(electrical, records, 0).is_empty()
}
