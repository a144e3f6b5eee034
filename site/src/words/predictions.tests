test "care is given in drops and coats" {
  expect care_in_words(Care { drops: [], coats: 0 }) == "no care"
  expect care_in_words(Care { drops: [:seat], coats: 2 }) == "1 drop of oil and 2 coats of polish"
}
