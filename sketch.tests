test "a class runs from its start to just before the next one's" {
  for class in 1..=last_class {
    start = u32(class_start(class))
    expect class_of(start) == class and class_of(start - 1) == class - 1
  }

  expect class_of(u32.max_value()) == last_class
}
