// Studies that several modules' tests share.
import ./study { Metres, Permille, Restriction, Slope, Speed, Study, Train }

pub fn limit(from: Metres, to: Metres, speed: Speed) -> Restriction {
  Restriction { name: "{speed} at {from}", from, to, speed }
}

// A line of 1,000 m on one slope, and a train of 100 m that reacts at once.
pub fn even_line(rise: Permille, take restrictions: List<Restriction>) -> Study {
  slope = Slope { from: 0, to: 1000, rise }
  train = Train { length: 100, top_speed: 80, reaction: 0 }
  Study { train, slopes: [slope], sections: [slope], restrictions }
}
