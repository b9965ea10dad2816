import ./minutes { set_of, span }

fn request_for(holes: [Span]) -> Span? { first_request(set_of(holes), 2m, 20m) }

test "nearby holes are joined, and distant ones aren't" {
  expect request_for([]) is none
  expect request_for([span(0, 1), span(3, 4), span(6, 7), span(10, 11)]) == span(0, 7)
}

test "a request is cut at its longest length" {
  expect request_for([span(0, 100)]) == span(0, 20)
  expect request_for([span(0, 10), span(11, 100)]) == span(0, 20)
}

test "a request doesn't end with data that's already here" {
  expect request_for([span(0, 19), span(20, 30)]) == span(0, 19)
}
