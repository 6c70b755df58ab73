test "the wet bulb is within 0.2 degrees of a psychrometric chart" {
  (temperature, humidity, charted) =
    each((200, 50, 138), (300, 80, 271), (400, 20, 220), (50, 60, 21))
  expect (Weather { temperature, humidity }.wet_bulb() - charted).abs() <= 2
}

test "damper air has a higher wet bulb, up to its own temperature" {
  for temperature in -400..=550 {
    wet_bulbs = List.filled_by(101, humidity => Weather { temperature, humidity }.wet_bulb())
    expect wet_bulbs.is_sorted() and wet_bulbs.last() == temperature
  }
}
