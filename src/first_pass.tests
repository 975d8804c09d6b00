fn survey_of(blocks: [Str], min_count: Int) -> Survey {
  var pass = FirstPass.new(:comma, 100)
  for block in blocks { pass.add(block) }
  pass.finish(min_count)
}

test "the frequent products are counted across blocks, and put in order of name" {
  survey = survey_of(["simit,simit,tuz\n\nsimit,ayran\n", "ayran,simit,zeytin,zeytin\n"], 2)
  expect survey.basket_count == 3 and survey.product_count == 4 and survey.frequent.size() == 2
  expect survey.frequent.name(0) == "ayran" and survey.frequent.find("simit") == 1
  expect survey.counts == [2, 3]
  expect survey.busy.may_be_frequent(survey.first_ids[0], survey.first_ids[1])
  expect survey.busy.busy_count() == 1
}

test "no input has no products" {
  survey = survey_of([], 1)
  expect survey.basket_count == 0 and survey.frequent.size() == 0
}
