import ./sketches { sketch, fill_letters }

test "writes land in order, on a blank disk" {
  trace = sketch(3, "0=ab 1=cd")
  expect [0, 1, 2].map(cut => fill_letters(trace, trace.image_after(cut))) == ["...", "ab.", "acd"]
}

test "a flush makes the steps up to it durable, but only once it has completed" {
  trace = sketch(1, "0=a flush 0=b flush")
  expect [0, 1, 2, 3, 4].map(cut => trace.flushed_steps(cut)) == [0, 0, 2, 2, 4]
}

test "a save counts as confirmed from its confirmation on" {
  trace = sketch(1, "0=a confirm 0=b confirm")
  expect [0, 1, 2, 3, 4].map(cut => Int(trace.confirmed_save(cut))) == [0, 0, 1, 1, 2]
}
