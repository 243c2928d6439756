test wrap {
  "one two three", 7  => ["one two", "three"]
  "one two three", 6  => ["one", "two", "three"]
  "unravelling it", 4 => ["unravelling", "it"]
}
