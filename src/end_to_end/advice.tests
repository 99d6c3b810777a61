// What the drawing, the hint and the warnings tell me.
import server/scenarios { run_command }
import ../main { caution, replies, with_program }

test "a spot that only one ring can have is drawn as soft, with no +" with scenarios {
  set_time_limit(120s)
  with_program(() => {
    input = "cut 4-5 2\ncut 1 4\ncut 3-5 1\n" + "cut 6-8 1\n".repeat(3) + "cut 5 1\n"
    lines = run_command("--pot 2", input: input).stdout.lines().last_items(8)
    expect lines[0]
      == " 5     .....###~~~~              ~~~~###.....         7    11    15     0     C"
    expect lines[6] == "That cut is sure to collapse the bowl. Cut anyway? (y/n)"
  })
}

test "the hint doesn't invite a cut once every cut is fatal" with scenarios {
  with_program(() => {
    input = "cut 1 4\ncut 7-8 2\ncut 4 1\ntap 2\ncut 6-8 1\ncut 2 1\ncut 5 1\ncut 7-8 1\n"
      + "tap 4\ncut 5 3\ncut 7 1\nhint\n"
    lines = run_command("--pot 38 --easy", input: input).stdout.lines().last_items(2)
    expect lines[0] == "The bowl can't spare another layer, so it's time to pass."
  })
}

test "the odds come with a caution if a ring that the computer tapped could break" with scenarios {
  with_program(() => {
    odds = "The wall trembles: 1 chance in 6 of a collapse. Cut anyway? (y/n)\n"
    sure = "That cut is sure to collapse the bowl. Cut anyway? (y/n)\n"
    expect replies("--pot 379 --second", "cut 6-8 2\ncut 6 3\ncut 5-7 1\nn\ncut 5 4\ncut 5 1\ny\n")
      == ["", "{odds}{caution}{odds}You lift the tool. ", "{sure}{caution}{odds}"]
  })
}
