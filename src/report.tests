import ./budget
import ./counted { new_counts }
import ./packing { Pair }
import ./pair_table { PairCounts, PairTable }
import ./surveys { survey_of }

// Each entry is a pair's two places and its count.
fn list_of(entries: [(Int, Int, Int)]) -> PairCounts {
  var table = PairTable.new(2 * entries.size + 2, 8)
  for (due, other, count) in entries {
    table.add(Pair { due: u32(due), other: u32(other) }, u32(count))
  }

  table.into_counts(1)
}

fn text_from(first: Size, end: Size, lists: List<PairCounts>, survey: Survey, room: Size) -> Text {
  counted = Counted { first, end, lists, table_survivors: 0, shards: new_counts(survey, 0) }
  var text = ""
  each_round(counted, survey, room, round => {
    for job in round.jobs(survey, 15_000) {
      text.add(round.text_of(job, counted, survey, Rules { lift: :any_lift }).utf8_lossy())
    }
  })

  text
}

// Reports on the products in first..end, of which a is 0 and e is 4.
fn report_on(first: Size, end: Size, room: Size) -> Text {
  survey = survey_of(["a,b,c,d,e\na,c\nc\nf\nf\nf\n"], 1)
  lists = [(1, 0, 1), (0, 2, 2), (0, 4, 1), (0, 3, 1)].map(entry => list_of([entry]))
  text_from(first, end, lists, survey, room)
}

test "a pair is printed for both of its products, however little room there is" {
  expect report_on(0, 6, each(4..10)).lines() == [
    "a\tb\t1\t3.00",
    "a\td\t1\t3.00",
    "a\te\t1\t3.00",
    "a\tc\t2\t2.00",
    "b\ta\t1\t3.00",
    "c\ta\t2\t2.00",
    "d\ta\t1\t3.00",
    "e\ta\t1\t3.00",
  ]
}

test "only the products in the range get lines" {
  expect report_on(1, 3, 4) == "b\ta\t1\t3.00\nc\ta\t2\t2.00\n"
  expect report_on(5, 6, 4) == ""
}

test "more lines than one job's are printed in order" {
  names = List.filled_by(200, number => number.zero_pad(3))
  var entries = List<(Int, Int, Int)>(), expected = ""
  survey = survey_of([names.join(",")], 1)
  for a in 0..200 {
    for b in 0..200 {
      if a < b { entries.push((a, b, 1)) }
      if a != b { expected.add("{names[a]}\t{names[b]}\t1\t1.00\n") }
    }
  }

  expect text_from(0, 200, [list_of(entries)], survey, 40_000) == expected
}

test "a job's text fits its room whatever the names, unless it's just one product's" (
  name_sizes: List<u16>,
) {
  names = List.filled_by(30, n => "{n}" + "x".repeat((name_sizes.get(n) else 0) % 5000))
  survey = survey_of([names.join(",")], 1)
  var entries = List<(Int, Int, Int)>()
  for b in 0..30 {
    for a in 0..b { entries.push((a, b, 1)) }
  }

  lists = [list_of(entries)].list()
  counted = Counted { first: 0, end: 30, lists, table_survivors: 0, shards: new_counts(survey, 0) }
  each_round(counted, survey, 1000, round => {
    for job in round.jobs(survey, budget.room_for_job(1 << 20, 4)) {
      text = round.text_of(job, counted, survey, Rules { lift: :any_lift })
      if job.end - job.first > 1 { expect text.size <= 256 << 10 }
    }
  })
}
