import ./urgency { Urgency }
import ./wording { Wording }

const today = time.date(Moment.epoch())

fn entry(number: Int, urgency: Urgency, text: Str) -> Entry {
  Entry {
    number,
    revision: 1,
    heading: "Q: ",
    urgency,
    wording: Wording { full: text, terse: text },
  }
}

test "a revision replaces its answer, and isn't blamed for one that was already left out" {
  waiting = [entry(1, :urgent, "Reef"), entry(2, :routine, "Tack"), entry(3, :low, "Sleep")]
  expect Forecast(entry(1, :urgent, "Reef up"), waiting, 21, today)
    == Forecast { fate: :in_full, displaced: [] }
  expect Forecast(entry(1, :urgent, "Reef now"), waiting, 21, today).displaced == [2]
}
