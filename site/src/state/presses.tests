const first = Press { x: 100.0, y: 100.0, time: 0.0 }

fn press_at(x: F64, time: F64) -> PointerEvent {
  PointerEvent { client_x: x, client_y: 100.0, time_stamp: time }
}

test "a press is a new one once it's late enough or far enough, and a finger has more room" {
  expect repeats(press_at(108.0, 500.0), first)
  expect not repeats(press_at(100.0, 501.0), first) and not repeats(press_at(91.0, 0.0), first)
  expect repeats(PointerEvent { ..press_at(70.0, 0.0), touch: true }, first)
  expect not repeats(PointerEvent { ..press_at(131.0, 0.0), touch: true }, first)
}

test "a slow double click is still one if the browser says so" {
  expect repeats(PointerEvent { ..press_at(100.0, 900.0), click_count: 2 }, first)
}
