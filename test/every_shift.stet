// Draws all 9,999 shifts, and has the referee check their routes.
import codec
import cores
import sha256
import /src/shift { Shift, ShiftNumber }
import /src/town { Town }
import ./referee { check_alley, check_par, check_win }

// Alleys of one shape differ only in the room around them, so it's enough to try the tightest.
data Shape { gap: Int, rise: Int, sign: Int?, measure: Measure }
type Measure = far_roof | chimney_before | chimney_after
data Sample { room: Int, number: ShiftNumber, order: Int, index: Int }

fn main() {
  shifts = cores.map(List.filled_by(9999, index => ShiftNumber(index + 1)), play_shift)

  var routes = Set<Text>(), tightest = Map<Shape, Sample>()
  for shift in shifts {
    for at, order in shift.orders {
      routes.add("{order.town.buildings}")
      note_alleys(edit tightest, order.town, shift.number, at)
    }
  }

  if routes.size != 9999 * 5 { panic("two routes are the same") }

  _ = cores.map(tightest.values(), sample => {
    check_alley(shifts[sample.number - 1].orders[sample.order].town, sample.index) catch e {
      panic("{sample}: {e.rule}")
    }
  })

  // A number has to keep its shift, or totals and records can't be compared.
  found = fingerprint(shifts)
  if found != "972e1284d11646a5d6670abae27ea5f23c16c3cda2717bf7132a7edca7903c93" {
    panic("the shifts have changed: their fingerprint is {found}")
  }
}

// This covers each goal, par, roof, sign and chimney.
fn fingerprint(shifts: [Shift]) -> Text {
  var hash = sha256.Sha256.new()
  for shift in shifts {
    hash.add("goal {shift.goal()}\n")
    for order in shift.orders {
      hash.add("par {order.par}\n")
      for roof in order.town.buildings {
        (sign, chimney) = (roof.sign_psi else 0, roof.chimney_left else 0)
        hash.add("{roof.left} {roof.right} {roof.height} {sign} {chimney}\n")
      }
    }
  }

  codec.hex(hash.digest())
}

fn play_shift(number: ShiftNumber) -> Shift {
  shift = Shift.new(number)
  for at, order in shift.orders {
    check_par(order.town, at + 1, order.par, lead: number % 5) catch e {
      panic("shift {number}, order {at + 1}: {e.rule}")
    }
  }

  for lead in 0..=4 {
    check_win(shift, lead) catch e { panic("shift {number}: {e.rule}") }
  }

  shift
}

fn note_alleys(edit tightest: Map<Shape, Sample>, place: Town, number: ShiftNumber, order: Int) {
  for index in 1..place.buildings.size {
    (near, far) = (place.buildings[index - 1], place.buildings[index])
    (gap, rise) = (far.left - near.right, far.height - near.height)
    for measure in Measure.all {
      room = match measure {
        :far_roof => far.right - far.left
        :chimney_before => near.right - (near.chimney_left else continue)
        :chimney_after => (far.chimney_left else continue) - far.left
      }

      shape = Shape { gap, rise, sign: far.sign_psi, measure }
      if tightest.get(shape) is some(sample) and sample.room <= room { continue }
      tightest[shape] = Sample { room, number, order, index }
    }
  }
}
