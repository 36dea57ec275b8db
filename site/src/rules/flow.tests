import ./drains { outfall }
import ./geometry { Point }

test "a speck is washed out at the moment that it reaches the river" {
  var drains = Drains(Point(0.0, 0.0))
  yard = drains.lay(Point(10.0, 0.0), outfall, :yard)
  var flow = Flow(drains)
  flow.sweep_in(Source { house: 0, yard, material: :ash, day: 1 }, [
    Speck { number: 0, started: 0, start_height: 1000, pace: 10 },
    Speck { number: 1, started: 0, start_height: 1001, pace: 10 },
  ])
  flow.run_until(99)
  expect flow.sweepings[0].washed_out == 0
  flow.run_until(100)
  expect flow.sweepings[0].washed_out == 1
  expect flow.sweepings[0].moving.map(speck => speck.number) == [1]
  flow.run_until(50)
  expect flow.now == 100
}
