fn Tolls.micros(self) -> List<F64> { @by_run().map(toll => to_micros(toll)) }

test "a read adds to the toll of every run that's there, and loses time to all but the first" {
  var tolls = Tolls.new(2)
  tolls.charge(3, 50.0)
  tolls.add()
  tolls.charge(2, 0.5)
  expect tolls.micros() == [151.0, 151.0, 1.0] and to_micros(tolls.lost) == 152.0
}

test "an output starts at zero, and the other runs keep their tolls" {
  var tolls = Tolls.new(0)
  for _ in 0..4 {
    tolls.add()
    tolls.charge(1, 2.0)
  }

  has_output = each(true, false)
  tolls.replace(Span { start: 1, end: 3 }, has_output)
  expect tolls.micros() == if has_output { [8.0, 0.0, 2.0] } else { [8.0, 2.0] }
}

test "a small toll is exact, however much was lost before it" {
  var tolls = Tolls.new(2)
  tolls.charge(1 << 56, 50.0)
  tolls.add()
  for _ in 0..10 { tolls.charge(1, 0.1) }
  expect tolls.micros()[2] == 1.0
}

test "reads that would overflow the totals are left out, and later ones still count" {
  var tolls = Tolls.new(each(2, 1000))
  tolls.charge(1 << 56, F64(1 << 60))
  tolls.charge(1, 2.0)
  expect tolls.micros().all(toll => toll == 2.0)
}

test "a time is rounded to the nearest attosecond, however large it is" {
  expect to_attos(0.01) == 10_000_000_000 and to_attos(0.000_000_000_000_4) == 0
  expect to_attos(4.999_999_999_999_999) == to_attos(5.0)
  expect to_micros(to_attos(F64(1 << 60))) == F64(1 << 60)
}
