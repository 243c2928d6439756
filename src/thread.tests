// How bright a color is once it's printed in gray, as the web's accessibility rules measure it.
fn luminance(color: Str) -> F64 {
  [(1, 0.2126), (3, 0.7152), (5, 0.0722)].sum(((at, weight)) => {
    level = color[at..at + 2].parse_digits(16) else panic("a color is written as #rrggbb")
    weight * ((F64(level) / 255.0 + 0.055) / 1.055).pow(2.4)
  })
}

fn contrast(light: Str, dark: Str) -> F64 { (luminance(light) + 0.05) / (luminance(dark) + 0.05) }

test "in black and white, a purl stands out from a knit and from the fabric" {
  yarn = each(Yarn.all)
  expect contrast(yarn.pale, yarn.dark) >= 6.0
  expect contrast(yarn.ground, yarn.dark) >= 3.0
}
