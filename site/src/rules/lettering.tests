const strip = Area { left: 100, top: 200, right: 1100, bottom: 440 }

fn rows(text: Str) -> List<Text> { fit(text, strip, :center).map(line => line.text) }

test "a short name fills the height, and sits where it's aligned" {
  // The two letters are 1,333 thousandths wide, which is 266 at a size of 200.
  expect fit("Bo", strip, :left)
    == [Line { text: "Bo", size: 200, area: Area { ..strip, right: 366 } }]
  expect fit("Bo", strip, :center)[0].area.left == 467
  expect fit("Bo", strip, :right)[0].area.left == 834
}

test "a long name breaks where that makes it largest" {
  expect rows("Bo Yi") == ["Bo Yi"]
  expect rows("Henrietta Featherstone-Vance") == ["Henrietta", "Featherstone-Vance"]
  expect rows("Featherstonehaugh-Cholmondeley") == ["Featherstonehaugh-", "Cholmondeley"]
}

test "no letter of a name is lost" (first: Text, middle: Text, last: Text) {
  name = "{first} {middle}-{last}"
  expect rows(name).join("").words().list().join("") == name.words().list().join("")
}

test "a name of thousands of letters, from an edited file, doesn't use up the memory" {
  name = "one line is a wrapping ".repeat(each(20, 260))
  expect wrappings(name).sum(choice => choice.sum(row => row.size)) < 2_000_000
  expect rows(name).join(" ").words().list() == name.words().list()
}

// The claims share `measure` with the code. These are the sums of Helvetica Bold's own widths.
test measure {
  "ABCDEFGHIJKLMNOPQRSTUVWXYZ" => 17889
  "abcdefghijklmnopqrstuvwxyz" => 14003
  "0123456789 -."              => 6449
  "e\u{301}"                   => 556
  "山田"                       => 2000
}
