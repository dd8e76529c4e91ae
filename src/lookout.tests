import ./mask { Secrets }
import ./samples { Letter, Sketch, bytes_of, starred }
import ./search { Search }

fn Lookout.catch_up(edit self) {
  while @has_work() { @compare_batch() }
}

test "the phrase that came too late is the one that a wait would take" (
  sketches: List<Sketch>,
  reads: List<(List<Letter>, Bool)>,
) {
  patterns = sketches.first_items(4).map(sketch => sketch.pattern())
  var lookout = Lookout(patterns.map(pattern => Tracker(pattern)), 100), search = Search(patterns)
  for (letters, has_time) in reads.first_items(6) {
    text = bytes_of(letters.first_items(5))
    _ = search.read(text)
    lookout.add(text)
    if has_time { lookout.catch_up() }
  }

  lookout.catch_up()
  expect near_miss.first_whole(lookout.closeness().trackers) == search.winner
  expect lookout.closeness().unread_size == 0
}

test "what didn't fit is counted, and no phrase is pieced together around it" {
  var lookout = Lookout([Tracker(starred("Name:"))], 4)
  for text in ["..Nat", "me:"] {
    lookout.add(text)
    lookout.catch_up()
  }

  expect near_miss.first_whole(lookout.closeness().trackers) is none
    and lookout.closeness().unread_size == 4
}

test "a quote is masked even if its secret ends in output that wasn't compared" {
  secrets = Secrets([copy "hunter2".bytes])
  var tracker = Tracker(starred("Name:"), secrets.margin_size())
  tracker.read("name:hu")
  var lookout = Lookout([tracker], each(0..6))
  (end, quote) = each(("r2", "name:[secret]"), ("r3", "name:hu"))
  for text in ["nte", end] { lookout.add(text) }
  expect lookout.closeness().trackers[0].excerpt(secrets) == quote
}
