import crc
import ./samples { Sample }

test "every saying makes a scarf at each of its grades" {
  grade = each(Grade.all)
  expect Set.of(sayings_for(grade).map(saying => "{saying}")).size == 32
  for seed, saying in sayings_for(grade) { expect Sample.of_text(saying, grade, seed) succeeds }
}

// A seed picks a saying by its place, so an edit here would change scarves that people already
// have.
test "each grade has the sayings that it always has, in the same order" {
  checksums = Grade.all.map(grade => crc.crc32(0, sayings_for(grade).join("\n")).hex(8))
  expect checksums == ["9bf75619", "9bf75619", "8e40b01e", "8e40b01e"]
}
