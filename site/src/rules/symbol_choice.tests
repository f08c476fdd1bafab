import ./sample { sample_fair }

test "a symbol that's still being worn is only offered to its old zone" {
  var fair = sample_fair()
  paper = fair.passes()[0]
  fair.note_printed(paper)
  fair.set_mark(0, Mark { name: "Main Gate", symbol: :circle, ink: :red })
  expect offered(fair, 0).has(:star)
  expect suggested_mark(fair, 7) == Mark { name: "", symbol: :triangle, ink: :green }
  fair.forget_every_copy(paper)
  expect suggested_mark(fair, 7).symbol == :star
}
