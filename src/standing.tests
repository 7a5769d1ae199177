fn postings_of(events: [Event]) -> Text {
  var standing = Standing {}, postings = List<Posting>()
  for event in events { postings.append(standing.apply(event)) }
  postings.map(each => "{each.kind.name} {each.cents}").join(", ")
}

test "a count corrects the advance" {
  expect postings_of([:collected(1250), :counted(2400)])
    == "advance 1250, credit 2400, deduction -1250"
}

test "a recount doesn't deduct the advance again" {
  expect postings_of([:collected(1250), :counted(2400), :count_taken_back, :counted(2500)])
    == "advance 1250, credit 2400, deduction -1250, reversal -2400, credit 2500"
}

test "a sack that turns up after its write-off is paid in full" {
  expect postings_of([:collected(1250), :written_off, :counted(2400)])
    == "advance 1250, deduction -1250, credit 2400"
}

test "a sack whose pickup was never recorded has no advance to deduct" {
  expect postings_of([:counted(2400)]) == "credit 2400"
}
