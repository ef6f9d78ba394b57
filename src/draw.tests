import ./pilot { follow }
import ./player { field_columns, field_rows }
import ./stages

fn picture(scene: Scene) -> Text {
  var frame = Frame.new((field_columns, field_rows))
  field(edit frame, scene, "NEXT")
  frame.text()
}

test "a bar shows its filled cells, its counts, and what a stomp would add" {
  var scene = Scene.new(stages.all[0])
  expect picture(scene).contains(" ██████████░░░░░░░░░░")
  expect picture(scene).contains("▼ readme.txt 3/6")
  expect picture(scene).contains("Installing 11/24 45%")

  _ = follow(edit scene, [:run_to(12), :stop, :jump, :land])
  expect picture(scene).contains(" ██████████▒▒▒▒▒▒▒▒▒▒")
  expect picture(scene).contains(" █████████████▒▒▒▒▒▒▒░░░░░░░░░░")

  _ = follow(edit scene, [:stomp])
  expect picture(scene).contains("✓ readme.txt 6/6")
  expect picture(scene).contains(" ████████████████████░░░░░░░░░░")
}
