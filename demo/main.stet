// A sensor reports once a second. Some readings are delayed, one has a corrupt time, and after an
// outage the sensor uploads the readings that it held back.
import nearsorted { NearSortedMap, Options }

type Readings = NearSortedMap<Int, Int>

fn receive(edit readings: Readings, second: Int) { readings.put(second, 20 + second % 7) }

fn report(title: Str, readings: Readings) {
  predictions = readings.predictions()
  Console.print(title)
  Console.print("  leaves {readings.leaf_sizes()}")
  Console.print(
    "  hits {predictions.hits}, misses {predictions.misses}, moves {predictions.moves}, "
      + "disorder {readings.disorder().ratio().to_fixed(3)}"
  )
}

fn main() {
  // These leaves are tiny so that they're easy to see. Leave the options out in a real program.
  var readings = Readings.new(Options { capacity: 10, fill_percent: 80, patience: 3 })

  for second in 0..40 {
    if second != 5 and second != 21 { receive(edit readings, second) }
  }

  report("Keys in order fill each leaf to 8 of its 10 entries.", readings)

  for second in [5, 999_999, 21] { receive(edit readings, second) }
  for second in 70..100 { receive(edit readings, second) }
  report("Two stragglers and a wild value don't move the remembered leaf.", readings)

  for second in 40..70 { receive(edit readings, second) }
  report("The upload is a new trend, so after three misses it's followed.", readings)

  Console.print("From second 38 to 41:")
  for entry in readings.iter().at_least(38).at_most(41) {
    Console.print("  {entry.key}: {entry.value} degrees")
  }
}
