// The seats from which the illusion holds best, across the whole running order.
import ../../share/seating { Seat }
import ../../share/tally { Tally }
import ../../src/sightings { Overview, SeatResult }
import ./rates { heat }

const often_percent = 25

data Lines { nobody_seen: List<Seat>, rarely_seen: List<Seat> }

// There are none if no scene is in the running order.
fn lines_of(overview: Overview) -> Lines? {
  claim (result is none) == every summary in overview.scenes { summary.scene.is_cut }

  // Each line has exactly the seats that belong on it.
  claim if result is some(lines) {
    every seat: Seat {
      lines.nobody_seen.has(seat) == (overview.seating.has(seat) and is_never_seen(overview, seat))
        and lines.rarely_seen.has(seat)
          == (overview.seating.has(seat) and is_rarely_seen(overview, seat))
    }
  }

  claim if result is some(lines) {
    every seat in lines.nobody_seen { not lines.rarely_seen.has(seat) }
  }

  // Nobody is sent to a seat that the card of a scene being played speaks against, or shows as
  // unreported.
  claim if result is some(lines) {
    every summary in overview.scenes {
      summary.scene.is_cut or every it in summary.seats {
        (heat(it.tally) is :clear or not lines.nobody_seen.has(it.seat))
          and (heat(it.tally) is :clear | :faint or not lines.rarely_seen.has(it.seat))
      }
    }
  }

  playing = overview.scenes.filter(summary => not summary.scene.is_cut)
  if playing.is_empty() { return none }

  results = playing.flat_map(summary => summary.seats)
  prove every it in results {
    any summary in overview.scenes { not summary.scene.is_cut and summary.seats.has(it) }
  }

  prove every summary in overview.scenes {
    summary.scene.is_cut or every it in summary.seats { results.has(it) }
  }

  Marks { unreported, seen, often_seen } = marks_of(results)
  reported = overview.seating.seats().filter(seat => not unreported.has(seat))
  Lines {
    nobody_seen: reported.filter(seat => not seen.has(seat)),
    rarely_seen: reported.filter(seat => seen.has(seat) and not often_seen.has(seat)),
  }
}

// One scene is enough to put a seat in any of these.
data Marks { unreported: Set<Seat>, seen: Set<Seat>, often_seen: Set<Seat> }

fn marks_of(results: [SeatResult]) -> Marks {
  claim are_marks(result, results)

  var marks = Marks { unreported: Set(), seen: Set(), often_seen: Set() }
  for done, it in results {
    invariant are_marks(marks, results[..done])

    match it.tally.percent() {
      none => marks.unreported.add(it.seat)
      some(rate) => {
        if rate > 0 { marks.seen.add(it.seat) }
        if rate >= often_percent { marks.often_seen.add(it.seat) }
      }
    }
  }

  marks
}

pub view BestSeats(overview: Overview) {
  lines = lines_of(overview) else return

  <section class="best-seats">
    <hgroup>
      <h2>"Best seats"</h2>
      <p>"A seat is listed once it has reported on every scene as it's lit now."</p>
    </hgroup>
    <Line label="Nobody seen" seats={lines.nobody_seen}/>
    <Line label="Rarely seen" seats={lines.rarely_seen}/>
  </section>
}

view Line(label: Str, seats: List<Seat>) {
  <p>
    if seats.is_empty() {
      <b>"{label}:"</b>" no seats"
    } else {
      <b>"{label} ({seats.size}):"</b>" {seats.map(seat => seat.label()).join(", ")}"
    }
  </p>
}

// ## What the claims mean

spec fn is_never_seen(overview: Overview, seat: Seat) -> Bool {
  every summary in overview.scenes {
    summary.scene.is_cut or every it in summary.seats {
      if it.seat == seat { it.tally.returned > 0 and it.tally.spotted == 0 }
    }
  }
}

spec fn is_rarely_seen(overview: Overview, seat: Seat) -> Bool {
  has_sighting = any summary in overview.scenes {
    not summary.scene.is_cut
      and any it in summary.seats { it.seat == seat and it.tally.spotted > 0 }
  }

  has_sighting and every summary in overview.scenes {
    summary.scene.is_cut or every it in summary.seats {
      if it.seat == seat { it.tally.returned > 0 and not reaches_a_quarter(it.tally) }
    }
  }
}

// The exact rate is at least 24.5%, which a diagram gives as 25% or more.
spec fn reaches_a_quarter(tally: Tally) -> Bool {
  tally.returned > 0 and 1000 * tally.spotted >= 245 * tally.returned
}

spec fn are_marks(marks: Marks, results: [SeatResult]) -> Bool {
  every seat: Seat {
    marks.unreported.has(seat) == results.any(it => it.seat == seat and it.tally.returned == 0)
      and marks.seen.has(seat) == results.any(it => it.seat == seat and it.tally.spotted > 0)
      and marks.often_seen.has(seat)
        == results.any(it => it.seat == seat and reaches_a_quarter(it.tally))
  }
}
