// What sets a permitted speed. That's a station or a restriction, or else the train's top speed.
import ./study { Position, Restriction, Speed, Station, Study, Train }

// A station is a limit of 0 km/h at one position. It differs from such a restriction in two ways:
// it holds only the train's front (`applies`), and it's listed first, so it wins a tie
// (`causes_of`).
pub type Cause = station(Station) | restriction(Restriction)

// A cause's index in `causes_of`. Both calculations name their causes by this.
pub type CauseId = Size

// The speed that's permitted at one position. Its cause is none if the train's top speed sets it.
pub data Permitted { speed: Speed, cause: CauseId? }

pub fn Cause.name(self) -> Str {
  match self {
    :station(station) => station.name
    :restriction(restriction) => restriction.name
  }
}

pub fn Cause.from(self) -> Position {
  match self {
    :station(station) => station.at
    :restriction(restriction) => restriction.from
  }
}

pub fn Cause.to(self) -> Position {
  match self {
    :station(station) => station.at
    :restriction(restriction) => restriction.to
  }
}

pub fn Cause.speed(self) -> Speed {
  match self {
    :station(_) => 0
    :restriction(restriction) => restriction.speed
  }
}

// Other claims share the four methods above with the code, so these claims say what each gives.
pub fn causes_of(study: Study) -> List<Cause> {
  claim result.size == study.stations.size + study.restrictions.size
  claim every index, station in study.stations {
    listed = result[id_of_station(index)]
    listed == :station(station)
      and listed.name() == station.name
      and listed.from() == station.at
      and listed.to() == station.at
      and listed.speed() == 0
  }

  claim every index, given in study.restrictions {
    listed = result[study.stations.size + index]
    listed == :restriction(given)
      and listed.name() == given.name
      and listed.from() == given.from
      and listed.to() == given.to
      and listed.speed() == given.speed
  }

  study.stations.map(station => Cause.station(station))
    + study.restrictions.map(given => Cause.restriction(given))
}

// The id of the station that has this index in a study's `stations`.
pub fn id_of_station(index: Size) -> CauseId { index }

// Whether a limit has to apply just with the front at a position, or all the way to the next one.
pub type Span = at_position | until_next

// Where the front is when a span that begins at `first` ends.
pub spec fn last_of(span: Span, first: Int, end: Position) -> Int {
  match span {
    :at_position => first
    :until_next => min(first + 1, end)
  }
}

// Whether a cause holds a train all the while that its front moves from `first` to `last`.
pub spec fn applies(cause: Cause, train: Train, first: Int, last: Int) -> Bool {
  match cause {
    // It holds a train that's moving off from it too, so that none can run on through it.
    :station(station) => first == station.at
    :restriction(given) => given.from <= first and last - train.length <= given.to
  }
}

// The last position at which a span can begin, with this cause applying all through it.
pub fn Cause.last_front(self, train: Train, end: Position, span: Span) -> Int {
  match self {
    :station(station) => min(station.at, end)
    :restriction(given) => {
      cleared = given.to + train.length
      if cleared >= end { end } else if span is :until_next { cleared - 1 } else { cleared }
    }
  }
}
