// Nothing that's shown or written may depend on which edits led to the design.
import ./checklist
import ./desk { Desk }
import ./helpers { Step, edited, lander }
import ./keys { clear, escape, left, right, some_keys }
import ./saved

// The screen with the cursor on each row of each part, tall enough that the table doesn't scroll.
fn Desk.tour(edit self) -> List<Text> {
  @session.resize((100, 60))
  @screen.app.selected_problem = 0
  var screens = List<Text>()
  for part in @screen.app.design().parts.keys() {
    @screen.app.open_part(part)
    for row in @screen.app.rows() {
      @screen.app.move_to(row)
      screens.push(@press(""))
    }
  }

  if screens.is_empty() { [@press("")] } else { screens }
}

fn expect_same_when_reopened(edit desk: Desk) {
  // These close any dialog, and then go back to the table.
  for _ in 0..2 { desk.press(escape) }

  expect_same_as_opening(edit desk, saved.encode(desk.screen.app.design()))
}

fn expect_same_as_opening(edit desk: Desk, file: Str) {
  var fresh = Desk.new(saved.decode(file))
  expect desk.problems() == fresh.problems()
  expect saved.encode(fresh.screen.app.design()) == file
  expect checklist.write(desk.screen.app.design(), "rig")
    == checklist.write(fresh.screen.app.design(), "rig")

  (screens, fresh_screens) = (desk.tour(), fresh.tour())
  expect screens.size == fresh_screens.size
  for at, screen in screens { expect screen == fresh_screens[at] }
}

test "the order of the edits doesn't show on the screen" {
  var desk = Desk.new(lander())
  keys = each(
    "{right}w{clear}B:8, B:7\rw{clear}B:8, B:7\r",     // two equal paths, the later typed first
    "{right}w, A:7\r{left}xv5V\r",                     // the first supply is labeled last
    "neBox\r3\r{right}cJ2\r2\rmbox\r",                 // the first part gets the newest connector
    "{left}{left}#7\r{right}{right}#9\rm\rmtether\r",  // the first unequal plug is mated last
  )

  desk.press(keys)
  expect desk.screen.app.revision >= 2
  expect_same_when_reopened(edit desk)
}

test "whatever is typed, the screen agrees with a fresh copy of the file" (
  choices: List<u8>,
  is_tiny: Bool,
) {
  set_time_limit(120s)
  var desk = Desk.new(lander(), if is_tiny { (9, 4) } else { (80, 24) })
  for choice in choices.first_items(25) { desk.press(some_keys[choice % some_keys.size]) }
  expect_same_when_reopened(edit desk)
}

// Rigs that are entered in any order have many more ties between paths than the example does.
test "however a design was entered, the screen agrees with a fresh copy of the file" (
  steps: List<Step>,
) {
  set_time_limit(120s)
  var desk = Desk.new(edited(steps))
  expect_same_when_reopened(edit desk)
}

test "whatever was open before, starting over with a file agrees with opening it afresh" (
  choices: List<u8>,
  before: List<Step>,
  after: List<Step>,
) {
  set_time_limit(120s)
  var desk = Desk.new(edited(before))
  for choice in choices.first_items(10) { desk.press(some_keys[choice % some_keys.size]) }
  desk.press(escape)
  desk.press(escape)

  file = saved.encode(edited(after))
  desk.screen.app.start_over(saved.decode(file))
  desk.press("")
  expect_same_as_opening(edit desk, file)
}
