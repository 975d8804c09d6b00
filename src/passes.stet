// Takes the file through each pass: it reads the blocks, hands them to whatever counts them, and
// keeps to the budget.
import cores
import io
import ./basket_file { BasketFile }
import ./baskets { Baskets }
import ./batches { Batches }
import ./buckets { Width }
import ./budget { Filter }
import ./catalog { Catalog }
import ./counted { Counted }
import ./exact_pass { ExactPass }
import ./first_pass { FirstPass, Parsed, bytes_for }
import ./kept { Kept }
import ./lines { Lines }
import ./options { Options }
import ./sample { Sample }
import ./survey { Survey }

pub type Passes { file: BasketFile, options: Options, finished: Size = 0 }

// What the first pass leaves for the exact ones: what it found, the filter that it used, the
// batches that it read, and those that it could keep.
pub type Groundwork { pub readonly survey: Survey, filter: Filter, batches: Batches, kept: Kept }

// This frees the bits and the kept baskets.
fn Groundwork.into_catalog(take self) -> Catalog { (take @survey).into_catalog() }

pub fn Passes.new(take options: Options) -> Passes {
  Passes { file: BasketFile.open(options.file.path()), options }
}

pub fn Passes.take_sample(self) -> Sample {
  var taken = Sample.new()
  for numbers in sample.batches(@file.block_count()) {
    taken.add(@file.peek(numbers, text => parse(text, @options, taken.catalog)))
  }

  taken.ranked()
}

// Makes the first pass, and repeats it once with more buckets if the sample misled.
pub fn Passes.make_first(edit self, take sample: Sample) -> Groundwork {
  allowance = @options.memory.bytes
  var filter =
    budget.first_filter(allowance, @options.min_count, sample, @file.size(), @file.block_count())
  var catalog = sample.into_catalog(), is_repeat = false
  loop {
    groundwork = @count_buckets(catalog, filter)
    @note_pass(() => groundwork.survey.summary())
    if is_repeat { return groundwork }
    filter = budget.wider_filter(allowance, groundwork.survey, groundwork.filter, @file.size())
      else return groundwork

    // The new counters need all the room that the rest of it takes.
    (catalog, is_repeat) = (groundwork.into_catalog(), true)
  }
}

// Goes through the file once, and adds each pair to its bucket.
fn Passes.count_buckets(edit self, take catalog: Catalog, take filter: Filter) -> Groundwork {
  proved require filter.fits(@options.memory.bytes, Width.for_count(@options.min_count))

  // The counters, their bits and the kept baskets are given no more than the allowance.
  claim before FirstPass.new(_, layouts, strips, min_count) {
    last Kept.new(room) returned _
      and bytes_for(layouts, strips, Width.for_count(min_count)) + room
        <= (old self).options.memory.bytes
  }

  // It ends with a check of its own that the file hasn't changed.
  claim before FirstPass.finish(_) {
    last BasketFile.fail_if_changed returned _
      and BasketFile.fail_if_changed.calls.size > FirstPass.finish.calls.size
  }

  // No block is left out of this pass, or of the later ones' batches.
  claim before FirstPass.finish(pass) { pass.seen.size == (old self).file.block_count() }
  claim if succeeds {
    result.batches.finished == @file.block_count() and result.survey.min_count == @options.min_count
  }

  if filter.wants_huge_pages() { cores.use_huge_pages() }
  var kept = Kept.new(filter.room_for_baskets)
  var pass = FirstPass.new(catalog, filter.layouts, filter.strips, @options.min_count)
  var batches = Batches.new(@file.block_count(), budget.room_for_batch(@options.memory.bytes))
  steps = @file.steps()
  for n, numbers in steps {
    invariant batches.finished + batches.waiting.size == steps[..n].flat_map(step => step).size
    invariant pass.seen.size == batches.finished
    invariant batches.waiting.size == 0
      or batches.finished + batches.waiting.size < batches.block_count

    blocks = @file.read_first(numbers, text => Parsed.of(parse(text, @options, pass.catalog)))
    batch = batches.add(pass.baskets_of(blocks)) else continue
    pass.add(batch)
    kept.add_if_it_fits(batch)
  }

  @file.fail_if_changed()
  Groundwork { survey: pass.finish(), filter, batches, kept }
}

// Makes as many exact passes as it takes to cover the frequent products, in order. After each, it
// calls `visit` with the counts, and with how many lines there's room for while they wait to be
// printed.
pub fn Passes.make_exact<E>(
  edit self,
  take groundwork: Groundwork,
  visit: fn(Counted, Survey, Size) fails E,
) {
  var first = 0, end = groundwork.survey.frequent.size
  while first < groundwork.survey.frequent.size {
    (counted, room) = @count_exactly(edit groundwork, first, end)
    @note_pass(() => counted.summary(groundwork.survey))
    visit(counted, groundwork.survey, room)
    (first, end) = (counted.end, exact_pass.next_end(groundwork.survey, first, counted.end))
  }
}

// Makes a pass for the products in first..end, which uses up any baskets that were kept. It also
// returns how many lines there's room for.
fn Passes.count_exactly(
  self,
  edit groundwork: Groundwork,
  first: Size,
  end: Size,
) -> (Counted, Size) {
  // It reads only what's compared with the first pass's text, and gives no counts for a file that
  // was found to have changed.
  claim never uses files except [BasketFile.read_again, BasketFile.fail_if_changed]
  claim if succeeds {
    BasketFile.fail_if_changed returned _ and BasketFile.read_again never failed
  }

  // Every batch has just been compared with the file, even one that was kept.
  claim before ExactPass.add(_, batch, _) {
    last BasketFile.read_again(_, numbers, _) returned _ and numbers.size == batch.size
  }

  // No batch is left out.
  claim before ExactPass.finish(pass, _) {
    pass.given.size == (old groundwork).batches.numbers.sum(numbers => numbers.size)
  }

  survey = groundwork.survey
  (counts, plan) =
    budget.for_exact_pass(@options.memory.bytes, survey, groundwork.filter, edit groundwork.kept)
  var pass = ExactPass.new(survey, counts, plan, first, end)
  for numbers in groundwork.batches.numbers {
    // The budget's counts start blank, and each batch keeps them exact.
    invariant pass.is_exact(survey)

    batch = if groundwork.kept.next() is some(blocks) {
      if blocks.size != numbers.size { panic("every pass has the same batches") }
      _ = @file.read_again(numbers, text => text.size)
      blocks
    } else {
      @file.read_again(numbers, text => Baskets.of(parse(text, @options, survey.catalog)))
    }

    pass.add(batch, survey)
  }

  @file.fail_if_changed()
  (pass.finish(survey.min_count), plan.spare_slots / budget.slots_per_line)
}

// A summary takes time to make, so it's only asked for with --stats.
fn Passes.note_pass(edit self, summary: fn() -> Text) {
  @finished += 1
  if @options.stats { io.print_error("pass {@finished}: {summary()}") }
}

fn parse(text: [u8], options: Options, catalog: Catalog) -> Lines {
  lines.parse(text, options.separator.byte, catalog)
}
