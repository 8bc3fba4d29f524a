// The seats from which the illusion holds best, across the whole running order.
import ../../share/seating { Seat }
import ../../src/sightings { Overview }

const often_percent = 25

data Lines { nobody_seen: List<Seat>, rarely_seen: List<Seat> }

// There are none if no scene is in the running order.
fn lines_of(overview: Overview) -> Lines? {
  playing = overview.scenes.filter(summary => not summary.scene.is_cut)
  if playing.is_empty() { return none }

  results = playing.flat_map(summary => summary.seats)
  unreported = Set.of(results.filter(it => it.tally.returned == 0).map(it => it.seat))
  seen = Set.of(results.filter(it => it.tally.spotted > 0).map(it => it.seat))
  often_seen = Set.of(
    results
      .filter(it => it.tally.percent() is some(rate) and rate >= often_percent)
      .map(it => it.seat)
  )

  seats = overview.seating.seats()
  Lines {
    nobody_seen: seats.filter(seat => not seen.has(seat) and not unreported.has(seat)),
    rarely_seen: seats.filter(seat => seen.has(seat) and not often_seen.has(seat)),
  }
}

pub view BestSeats(overview: Overview) {
  lines = lines_of(overview) else return

  <section class="best-seats">
    <hgroup>
      <h2>"Best seats"</h2>
      <p>"A seat with no sighting is listed once it has reported on every scene as it's lit now."</p>
    </hgroup>
    <Line label="Nobody seen" seats={lines.nobody_seen}/>
    <Line label="Rarely seen" seats={lines.rarely_seen}/>
  </section>
}

view Line(label: Str, seats: List<Seat>) {
  <p>
    if seats.is_empty() {
      <b>"{label}:"</b>" no seats"
    } else {
      <b>"{label} ({seats.size}):"</b>" {seats.map(seat => seat.label()).join(", ")}"
    }
  </p>
}
