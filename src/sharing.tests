const two: Ranges = [
  Range { low: 600, high: 2000 },
  Range {},
  Range { low: 300, high: 1000 },
  Range {},
]

expect share(1950, two) == [1300, 0, 650, 0]
expect share(901, two) == [600, 0, 301, 0]
expect share(100, two) == [600, 0, 300, 0]
expect share(5000, two) == [2000, 0, 1000, 0]
expect share(100, [Range {}; 4]) == [0, 0, 0, 0]
