import ./samples { change_of, pages_of }

fn must_take_turns(one: Change, other: Change) -> Bool {
  for_change(one, Map()).conflicts_with(for_change(other, Map()))
}

test "changes take turns when one touches what the other relies on" {
  expect must_take_turns(change_of("a:form"), change_of(remove: ["form"]))
  expect must_take_turns(change_of("a:d"), change_of(remove: ["d/index.htm"]))
  expect must_take_turns(change_of("a"), change_of("a"))
  expect must_take_turns(change_of("d"), change_of("d/e/a"))
  expect must_take_turns(change_of(remove: ["d/index.html"]), change_of(remove: ["d/index.htm"]))
}

test "withdrawing any index file takes turns with its folder's links and other index files" {
  indexes: List<Name> = ["d/index.html", "d/index.htm", "d/index.shtml"]
  withdrawal = change_of(remove: [each(indexes)])
  expect must_take_turns(withdrawal, change_of(remove: [each(indexes)]))
  expect must_take_turns(withdrawal, change_of("a:d"))
}

test "sharing a folder or a target doesn't relate two changes" {
  expect not must_take_turns(change_of("d/a:logo"), change_of("d/index.html:logo", ["d/b"]))
  expect not must_take_turns(change_of(remove: ["d/a"]), change_of("d/index.html", ["d/b"]))
}

test "a page's old targets are locked while it's replaced" {
  needs = for_change(change_of("a"), pages_of("a:form"))
  expect needs.conflicts_with(for_change(change_of(remove: ["form"]), Map()))
  expect needs.covers(for_change(change_of("a"), Map()))
  expect not for_change(change_of("a"), Map()).covers(needs)
}

expect for_whole_site().conflicts_with(for_change(change_of("a"), Map()))

test "a file that's both changed and linked to has one lock, which is exclusive" {
  ordered = for_change(change_of("a:b b"), Map()).in_order()
  expect ordered.filter(lock => lock.name == "b").map(lock => lock.is_exclusive) == [true]
  expect ordered.count(lock => lock.is_exclusive) == 2
}

// Runs of different versions have to agree on the keys.
expect key_of("abc") == 0x2e9e05afe3c073fa
expect key_of(names.from_url_path("%E0%B8%81.pdf")) == key_of("ก.pdf")
