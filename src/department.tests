const example: Str = embed "../examples/cut-delivery.json"

// Says what's wrong with the example once `from` is replaced by `to`.
fn complaint(from: Str, to: Str) -> Text {
  Department.from_json(example.replace(from, to)).validate() catch e { return "{e}" }
  "nothing"
}

test "the example is read exactly" {
  department = Department.from_json(example)
  department.validate()
  expect department.last_day() == 28
  expect department.store.boil_off.units == 500
  expect department.instruments[3].role == :experiment(Request { start_day: 3, days: 7 })
}

test "deliveries may be unsorted, share a day or come after the plan" {
  deliveries = [(9, 1), (2, 5), (9, 2), (5000, 7)].map(((day, ml)) => Delivery {
    day,
    liters: Liters.units(ml),
  })

  department = Department { ..Department.from_json(example), deliveries }
  department.validate()
  expect [1, 2, 9].map(day => department.delivered_on(day).units) == [0, 5, 3]
}

test "impossible numbers are refused" {
  expect complaint(`"weeks": 4`, `"weeks": 0`) == `"weeks": must be 1 to 52`
  expect complaint(`"level": 60`, `"level": -1`) == `"store.level": must be 0 to 10000000`
  expect complaint(`0.5`, `0.0005`)
    == `"store.boil_off": must have at most 3 digits after the point`
  expect complaint(`"level": 46`, `"level": 121`) == `"instruments[0]": level is above capacity`
  expect complaint(`"minimum": 40`, `"minimum": 0`)
    == `"instruments[0]": minimum must be above 0, since an empty instrument is warm`
  expect complaint(`"minimum": 40`, `"minimum": 119`)
    == `"instruments[0]": capacity must hold the minimum and a day's boil-off`
  expect complaint(`"loss_percent": 5`, `"loss_percent": 100`)
    == `"transfer": loss_percent must be below 100`
  expect complaint(`"deliveries"`, `"delivery"`)
    == `line 4: the name at column 3 isn't allowed here`
}

test "names have to be distinct and known" {
  expect complaint(`"name": "Onnes"`, `"name": "Kapitsa"`) == "two labs are named Kapitsa"
  expect complaint("SQUID", "STM") == "two instruments are named STM"
  expect complaint(`"name": "Onnes"`, `"name": "Dewar"`)
    == "Solenoid belongs to Onnes, which isn't among the labs"
}

test "a run has to fit in the plan" {
  expect complaint(`"days": 10`, `"days": 21`) == "nothing"
  expect complaint(`"days": 10`, `"days": ` + each("22", "9223372036854775807"))
    == "Fridge asks for a run that ends after the plan does"
}
