// Plans a morning's travel from Zurich, and plans again when a train is canceled.

import departures { Departure, DepartureTable }
import time { Date, Hour, MinuteOrSecond, TimeOfDay }

const travel_day = Date { year: 2027, month: 6, day: 14 }

fn at(hour: Hour, minute: MinuteOrSecond) -> Moment {
  travel_day.at(TimeOfDay { hour, minute, second: 0, ms: 0 })
}

fn describe(departure: Departure<Text>) -> Text {
  clock = time.time_of_day(departure.time)
  "{clock.hour.zero_pad(2)}:{clock.minute.zero_pad(2)} to {departure.train}"
}

fn print_next(board: DepartureTable<Text>, moment: Moment) {
  match board.next_after(moment) {
    some(departure) => Console.print("Next is the {describe(departure)}")
    none => Console.print("There are no more trains")
  }
}

fn main() {
  var board = DepartureTable<Text>.new()
  board.add(at(9, 33), "Milan")
  to_chur = board.add(at(8, 7), "Chur")
  board.add(at(8, 7), "Basel")
  board.add(at(7, 34), "Paris")
  board.add(at(8, 40), "Vienna")
  print_next(board, at(8, 0))

  if board.cancel(to_chur) is some(town) { Console.print("The train to {town} is canceled") }
  print_next(board, at(8, 0))

  Console.print("From 08:00 until 10:00:")
  for departure in board.between(at(8, 0), at(10, 0)) { Console.print("  {describe(departure)}") }
  print_next(board, at(10, 0))
}
