import ./first_pass { FirstPass }
import ./pair_table { Pair }

// Reports on the products in first..end, of which a is 0 and e is 4.
fn report_on(first: Size, end: Size, room: Size) -> Text {
  var pass = FirstPass.new(:comma, 1)
  pass.add("a,b,c,d,e\na,c\nc\nf\nf\nf\n")
  lists = [(1, 0, 1), (0, 2, 2), (0, 4, 1), (0, 3, 1)].map(((owner, partner, count)) => {
    List.filled(1, PairCount { pair: Pair { owner: u32(owner), partner: u32(partner) }, count })
  })

  var out = List<u8>()
  write(
    FrequentPairs { first, end, lists, survivors: 4 },
    pass.finish(1),
    room,
    lines => out.extend(lines),
  )
  out.utf8_lossy()
}

test "a pair is printed for both of its products, however little room there is" {
  expect report_on(0, 6, each(4..10)).lines() == [
    "a\tb\t1\t3.00",
    "a\td\t1\t3.00",
    "a\te\t1\t3.00",
    "a\tc\t2\t2.00",
    "b\ta\t1\t3.00",
    "c\ta\t2\t2.00",
    "d\ta\t1\t3.00",
    "e\ta\t1\t3.00",
  ]
}

test "only the products in the range get lines" {
  expect report_on(1, 3, 4) == "b\ta\t1\t3.00\nc\ta\t2\t2.00\n"
  expect report_on(5, 6, 4) == ""
}
