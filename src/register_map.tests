// The tests' own names for what's at README.md's addresses. They're written out here, apart from
// the server's, so that a slip in the server's map fails a test.

pub table Alarm     | address: Int {
  outage            | 0
  trip              | 1
  short_of_capacity | 2
  low_tank          | 3
  empty_tank        | 4
  short_order       | 5
}
