import json
import ./work { Work, shape }

fn entry(work: Work, is_skipped: Bool = false) -> Entry {
  Entry { source: :by_hand(0), name: "Shaping", work, is_skipped }
}

test "the count is the cast-on plus increases, less decreases and bind-offs" {
  var register = Register(40)
  expect register.add_row([entry(shape(:increase, 1, :each_end)), entry(:cable(:left))], none)
  expect register.add_row([entry(shape(:bind_off, 5, :start))], none)
  expect register.add_row([entry(shape(:decrease, 9, :across), is_skipped: true)], none)
  expect register.add_row([entry(shape(:decrease, 1, :end))], none)
  expect register.rows.map(row => row.stitches) == [42, 37, 37, 36]
  expect Kind.all.map(kind => register.total(kind)) == [2, 1, 5]
}

test "binding off all takes what the row's other shaping leaves" {
  var register = Register(10)
  expect register.add_row([entry(:bind_off_all), entry(shape(:decrease, 1, :each_end))], none)
  expect register.stitches() == 0 and register.total(:bind_off) == 8
}

test "a row can't take more stitches than there are" {
  var register = Register(4)
  expect not register.add_row([entry(shape(:bind_off, 5, :start))], none)
  expect register.add_row([entry(shape(:bind_off, 4, :start))], none)
}

test "a saved register reads back, unless it has been changed to take too many stitches" {
  var register = Register(10)
  expect register.add_row([entry(shape(:bind_off, 6, :start))], Moment.epoch())
  saved = json.encode(register)
  expect json.try_decode<Register>(saved) == register
  expect json.try_decode<Register>(saved.replace(`"cast_on":10`, `"cast_on":5`)) is none
}
