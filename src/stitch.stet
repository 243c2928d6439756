// The two stitches. Each is the back of the other.
pub type Stitch = knit | purl

pub table opposite(stitch: Stitch) -> Stitch {
  :knit => :purl
  :purl => :knit
}
