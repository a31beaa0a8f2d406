fn Spares.count(self) -> Int { @by_steps.map(alike => alike.size).sum() }

test "a spare is used for a text of about its size, and shows nothing of the last one" {
  var spares = Spares.new()
  spares.keep("login TOKEN")
  long = "x".repeat(step + 1)
  expect spares.copy_of(long) == long and spares.count() == 1
  expect spares.copy_of("ls") == "ls" and spares.count() == 0
}

test "a long text isn't kept" {
  var spares = Spares.new()
  spares.keep("x".repeat(max_steps * step + 1))
  expect spares.count() == 0
}

test "spares of one size stop piling up" {
  var spares = Spares.new()
  for _ in 0..3000 { spares.keep("x".repeat(512)) }
  expect spares.count() == max_bytes_of_a_size.ceil_div(512)
}
