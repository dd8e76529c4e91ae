import ./samples { starred }

test "a prompt that straddles two watches is found by the second" {
  phrase = each("Name: ", "other")
  var inbox = Inbox()
  inbox.add("Na")
  var first = inbox.start_watch([starred(phrase)])
  inbox.feed(edit first)
  inbox.put_back(first)
  inbox.add("me: ")
  var second = inbox.start_watch([starred("Name: ")])
  inbox.feed(edit second)
  expect second.search.winner == 0
}

test "a match can straddle two batches, and leaves the rest" {
  phrase = "<{"-".repeat(1000)}*>"
  var inbox = Inbox()
  inbox.add("{".".repeat(500)}{phrase}rest")
  var watch = inbox.start_watch([starred(phrase)])
  inbox.feed(edit watch)
  expect watch.search.winner is none
  inbox.feed(edit watch)
  expect watch.search.captures() == ["*".bytes] and inbox.unread_size() == 4
}
