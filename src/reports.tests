import ./row_fields { cents_in }
import ./samples { Sample }

fn printed(sample: Sample, view: View, kind: Str) -> List<Text> {
  budget_rows(sample.plan(), sample.rates(), view).filter(row => row.starts_with(kind))
}

test "each figure that's printed is the budget's own" (sample: Sample) {
  whole = Budget(sample.plan(), sample.rates())
  expected = whole.years.flat_map(year => year.months + [year.costs]) + [whole.costs]
  lines = printed(sample, :months, "")
  expect lines.size == expected.size
  charged = Category.all.filter(each => not sample.funder.excluded.has(each))
  for i, row in lines {
    for category in Category.all {
      expect cents_in(row, category.name) == expected[i].of(category)
    }

    expect cents_in(row, "eligible") == charged.sum(each => cents_in(row, each.name))
    expect cents_in(row, "overhead") == expected[i].overhead
    expect cents_in(row, "total") == expected[i].total
  }
}

test "every view has the same years, and a year's staff add up to it" (sample: Sample) {
  years = printed(sample, :years, "year")
  expect printed(sample, :months, "year") == years and printed(sample, :staff, "year") == years
  for i, year in years {
    staff = printed(sample, :staff, "staff year={i + 1} ")
    for field in ["salary", "benefits"] {
      expect staff.sum(row => cents_in(row, field)) == cents_in(year, field)
    }
  }
}
