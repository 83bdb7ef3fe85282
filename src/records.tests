import ./score { Score }
import ./test_helpers/solutions { attempt_of, played }

fn scores(records: Records, level_index: levels.Index) -> List<Score> {
  Measure.all.filter_map(measure => records.get(level_index, measure)?.score())
}

test "only a win sets a record" {
  var records = Records.new()
  expect records.enter(played(1, each("", ">>>.^>>v<<", "................"))).is_empty()
  expect records == Records.new()
}

test "a tie goes by the other measure, and a full tie keeps the old record" {
  var records = Records.new()
  expect records.enter(attempt_of(:slow_1)) == [:damage, :moves]

  first = attempt_of(:best_1)
  expect records.enter(first) == [:damage, :moves]
  expect records.enter(attempt_of(:tied_1)).is_empty()
  expect records.get(0, each(Measure.all)) == first
}

test "each flight has two records of its own" {
  var records = Records.new()
  expect records.enter(attempt_of(:gentle_2)) == [:damage, :moves]
  expect records.enter(attempt_of(:quick_2)) == [:moves]
  expect scores(records, 1) == [Score { damage: 35, moves: 18 }, Score { damage: 39, moves: 16 }]
  expect scores(records, 0).is_empty()
}
