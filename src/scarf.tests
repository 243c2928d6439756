import ./helpers { sketch }
import ./sampler { read_message }

fn is_accepted(rows: [Str], typed: Str) -> Bool {
  Scarf.checked(sketch(rows, 2, 2), read_message(typed), :easy) is not none
}

test is_accepted {
  ["ppppp", "p.kk.", ".pp..", "pkkkk"], "a"  => true
  ["ppppp", "p.kk.", ".pp..", "pkkkk"], "b"  => false  // It spells something else.
  ["ppppp", "p.kk.", ".pp..", "pkkkk"], "aa" => false  // The length is wrong.
  ["ppppp", "p.kk.", ".pp..", "p.kkk"], "a"  => false  // It has two mendings.
  ["ppppp", "p.kk.", ".p3..", "pkkkk"], "a"  => false  // The daisy is wrong.
  ["ppppp", "p.kk.", ".p2..", "pkkkk"], "a"  => true
  ["ppppp", "p.kk.", ".p2..", "p.kkk"], "a"  => false  // It needs the daisy, so it isn't easy.
}
