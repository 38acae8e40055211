test "a rectangle is made from its corner and its size" {
  rect = Rect.at(-5, 10, 30, 20)
  expect rect == Rect { left: -5, top: 10, right: 25, bottom: 30 }
  expect rect.width() == 30 and rect.height() == 20
}

test "the visible area is what all of the clips have in common" {
  screen = Rect.at(0, 0, 800, 600)
  expect visible_area([screen]) == screen
  expect visible_area([screen, Rect.at(700, -50, 300, 200)]) == Rect.at(700, 0, 100, 150)
}

test "clips that are apart leave nothing visible" {
  expect visible_area([Rect.at(0, 0, 10, 10), each(Rect.at(11, 0, 5, 5), Rect.at(0, 11, 5, 5))])
    is none
}

test "without clips, any rectangle is visible" (rect: Rect) {
  everything = visible_area([]) else panic("nothing is visible")
  expect everything.intersection(rect) == rect
}
