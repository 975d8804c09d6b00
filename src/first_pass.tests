import ./line_rules { BadLine }
import ./surveys { survey_of }

test "the frequent products are counted across blocks, and put in order of name" {
  decoys = each(0, 63, 64)
  survey = survey_of(
    ["simit,simit,tuz\n\nsimit,ayran\n", "ayran,simit,zeytin,zeytin\n"],
    2,
    decoy_count: decoys,
  )
  expect survey.basket_count == 3
    and survey.catalog.size() == decoys + 4
    and survey.frequent.size == 2
  expect survey.frequent.map(id => survey.catalog.name(id)) == ["ayran", "simit"]
  expect survey.frequent.map(id => survey.products[id].count) == [2, 3]
  (owner, partner) = (survey.frequent[0], survey.frequent[1])
  busy = survey.busy[shard_of(owner)]
  expect if partner < best_seller_count {
    survey.busy_strips[shard_of(owner)].partners(owner) == u64(1) << Int(partner)
  } else {
    busy.has(busy.layout.bucket_of(owner, partner))
  }

  expect survey.summary().contains(" 1 of ")
}

test "no input has no products" {
  survey = survey_of([], 1)
  expect survey.basket_count == 0 and survey.frequent.size == 0
}

test "a bad name is reported by its line in the whole file" {
  lines_before = each(0, 1, 100)
  expect survey_of(["a,b\n\nc\n", "a\n".repeat(lines_before) + "\nd,x\ty\ne\n"], 1) fails BadLine {
    input: :baskets,
    number: 5 + lines_before,
    problem: :control,
  }
}

test "the earlier of a bad name and a stray carriage return is reported" {
  expect survey_of(["a,b\na,\rb\nx\ty\n"], 1) fails BadLine {
    input: :baskets,
    number: 2,
    problem: :stray_return,
  }

  expect survey_of([each("a,b\nx\ty\na,\rb\n", "a,b\na\rb\n")], 1) fails BadLine {
    input: :baskets,
    number: 2,
    problem: :control,
  }
}
