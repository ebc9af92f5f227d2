// A trip's path around the star, sampled for drawing.
import ./legs { Leg }
import ./missions { Mission }
import ./solar { Planet, Vector, seconds_per_day }
import ./trips { Trip }

// How long the animation of the whole trip takes.
pub fn loop_seconds(trip: Trip) -> Int { 8 * trip.legs.size }

const steps_per_leg = 120

// `progress` is the share of the trip's time that has passed.
pub data Point { progress: F64, position: Vector, speed: F64 }

pub data Voyage { legs: List<List<Point>> }

pub fn Voyage.new(mission: Mission, trip: Trip) -> Voyage {
  Voyage {
    legs: List.filled_by(
      trip.legs.size,
      at => sample(mission, trip, trip.planets[at], trip.legs[at]),
    ),
  }
}

pub fn Voyage.points(self) -> List<Point> { @legs.flat_map(points => points) }

fn sample(mission: Mission, trip: Trip, from: Planet, leg: Leg) -> List<Point> {
  coast = leg.coast(mission.star, from)
  coast.path(F64(leg.days()) * seconds_per_day, steps_per_leg).map(each_sample => Point {
    progress: (F64(leg.start - trip.departure()) + each_sample.seconds / seconds_per_day)
      / F64(trip.days()),
    position: each_sample.position,
    speed: each_sample.speed,
  })
}
