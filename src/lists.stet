// What claims say of any kind of list. None of it is compiled.

pub spec fn are_distinct<T: Exact>(items: [T]) -> Bool {
  every i in 0..items.size {
    every j in 0..i { items[j] != items[i] }
  }
}
