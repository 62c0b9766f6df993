// The page of rules that ? opens during a round.
import ./keystrokes { escape, left }
import ./player { Player }

test "? shows the rules, and the round waits for them" {
  var player = Player.new(1, :hard)
  expect player.press("2\r?").contains("The dog wanders too.")
  _ = player.wait(10s)
  expect player.press(each("\r", "?")).contains("20 moves until supper")
}

test "Esc or Space closes the rules, and leaves a move aimed" {
  var player = Player.seeking(7, :medium)
  aimed = player.press("m{left}")
  expect aimed.contains("Sheet M would go left") and player.press("?").contains("back to the yard")
  expect player.press(each(escape, " ")) == aimed
}

test "the rules explain levels and tips, and t does nothing there" {
  var player = Player.seeking(1, :hard)
  page = player.press("?")
  expect page.contains("The level sets how well") and page.contains("Nothing happens until Enter.")
  expect page.contains("Enter back to the yard  q quit") and not page.contains("…")
  expect player.press("t") == page and player.press("\r").contains("Tips left: 1")
}

test "the rules explain the whistle" {
  page = Player.seeking(1, :hard).press("?")
  expect page.contains("press w to whistle") and page.contains("until the seeker's next move.")
}
