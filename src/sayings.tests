import ./design { design }

test "every saying makes a scarf at each of its grades" {
  grade = each(Grade.all)
  var rng = random.new(1)
  expect Set.of(sayings_for(grade).map(saying => "{saying}")).size == 32
  for saying in sayings_for(grade) {
    expect design(sampler.read_message(saying), grade, edit rng) succeeds
  }
}
