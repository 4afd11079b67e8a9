// What a proposal costs: BUDGET.
import server/scenarios
import ../row_fields { cents_in }
import ./client { report, send, send_all }
import ./office { reading_draft, with_office }

with scenarios

test "a budget is shown by the proposal's own grant years" {
  with_office(() => {
    send_all("ann", reading_draft)
    expect report("ann", "BUDGET reading") == [
      "year year=1 first=2027-04 last=2028-03 salary=30675.00 benefits=7668.75 equipment=20000.00"
        + " supplies=300.00 eligible=38643.75 overhead=3864.38 total=62508.13",
      "year year=2 first=2028-04 last=2028-09 salary=15681.75 benefits=3920.44"
        + " supplies=300.00 eligible=19902.19 overhead=1990.22 total=21892.41",
      "total first=2027-04 last=2028-09 salary=46356.75 benefits=11589.19 equipment=20000.00"
        + " supplies=600.00 eligible=58545.94 overhead=5854.60 total=84400.54",
    ]
    expect report("ann", "BUDGET reading months")[1]
      == "month year=1 month=2027-05 salary=2500.00 benefits=625.00 equipment=20000.00"
        + " eligible=3125.00 overhead=312.50 total=23437.50"
  })
}

test "the staff view has each person in each grant year, even one that they don't work in" {
  with_office(() => {
    send_all("ann", [
      "NEW a ford 2027-04 2028-09",
      "EFFORT a maya 2027-04 2028-09 50",
      "EFFORT a lee 2027-06 2027-08 20",
    ])
    expect report("ann", "BUDGET a staff") == [
      "staff year=1 person=maya salary=30675.00 benefits=7668.75",
      "staff year=1 person=lee salary=2400.00 benefits=480.00",
      "year year=1 first=2027-04 last=2028-03 salary=33075.00 benefits=8148.75"
        + " eligible=41223.75 overhead=4122.38 total=45346.13",
      "staff year=2 person=maya salary=15681.75 benefits=3920.44",
      "staff year=2 person=lee salary=0.00 benefits=0.00",
      "year year=2 first=2028-04 last=2028-09 salary=15681.75 benefits=3920.44"
        + " eligible=19602.19 overhead=1960.22 total=21562.41",
      "total first=2027-04 last=2028-09 salary=48756.75 benefits=12069.19"
        + " eligible=60825.94 overhead=6082.60 total=66908.54",
    ]
  })
}

test "the figures that are sent agree to the cent" {
  with_office(() => {
    send_all("fay", ["PERSON lee 47123.45 21.37 2.71 2027-09", "FUNDER ford 13.33 equipment"])
    send_all("ann", reading_draft + ["EFFORT reading lee 2027-06 2028-08 33.33"])
    by_month = report("ann", "BUDGET reading months")
    by_person = report("ann", "BUDGET reading staff")
    total = by_month.last() else panic("a budget ends with its total")
    expect total.starts_with("total ")

    staff_fields: List<Text> = ["salary", "benefits"]
    all_fields = staff_fields + ["equipment", "supplies", "eligible", "overhead", "total"]
    for (lines, kind, fields) in [
      (by_month, "month", all_fields),
      (by_month, "year", all_fields),
      (by_person, "staff", staff_fields),
    ] {
      column = lines.filter(row => row.starts_with(kind))
      for field in fields {
        expect column.sum(row => cents_in(row, field)) == cents_in(total, field)
      }
    }
  })
}

test "a draft follows changes to pay and to its funder's terms" {
  with_office(() => {
    send_all("ann", ["NEW a ford 2027-01 2027-01", "EFFORT a lee 2027-01 2027-01 100"])
    expect report("ann", "BUDGET a")[1].ends_with("eligible=4800.00 overhead=480.00 total=5280.00")
    send_all("fay", ["PERSON lee 12000 20 0 2027-07", "FUNDER ford 50 benefits"])
    expect report("ann", "BUDGET a")[1].ends_with("eligible=1000.00 overhead=500.00 total=1700.00")
  })
}

test "a raise that takes a salary out of range is refused, but only in a month that's worked" {
  with_office(() => {
    send_all("fay", ["PERSON star 100000000 0 0.01 2028-01"])
    send_all("ann", [
      "NEW r ford 2027-12 2028-01",
      "CEILING r 1",
      "EFFORT r star 2027-12 2028-01 1",
    ])
    for request in ["BUDGET r", "SOLVE r maya 2027-12 2027-12", "SUBMIT r"] {
      expect send("ann", request) == "ERR range raises would take a salary over 100000000"
    }

    send_all("ann", ["EFFORT r star 2028-01 2028-01 0"])
    expect send("ann", "SUBMIT r") == "ERR ceiling total=91666.66 ceiling=1.00"
  })
}
