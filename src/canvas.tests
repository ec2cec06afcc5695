fn place(x: F64, y: F64) -> Place { Place { x, y } }

// A meter is a pixel, and the origin is in the middle.
const view = View { center: Place { x: 0.0, y: 0.0 }, reach: 260.0 }

test "north is up, and places that are too close to see are left out" {
  expect view.points([place(0.0, 0.0), place(0.1, 0.1), place(10.0, 60.0)])
    == "260.0,260.0 270.0,200.0"
}

test "a view is square, and has room even for a single place" {
  expect View.around([place(0.0, 0.0), place(100.0, 400.0)], 1.5)
    == View { center: place(50.0, 200.0), reach: 300.0 }
  expect View.around([place(7.0, 7.0)], 1.0).reach == 20.0
}

test "a line far longer than the panel only has the arrows that show" {
  arrows = view.path([place(-1e8, 0.0), place(1e8, 0.0)], "red", 1).text().count("<polygon")
  expect 7 <= arrows <= 8
}

test "a label can't add markup" {
  expect view.label(place(0.0, 0.0), "<b>&", "red").xml().contains(">&lt;b&gt;&amp;</text>")
}

expect view.scale_bar("black").text().contains(">100 m<")
