// How well one transmission fits a report, and the points that it loses where it doesn't.
import ./beam { Aim }
import ./language { Likeness }
import ./timing { Absence, Timing }
import ./tuning { Reach }

// How one transmission compares with each detail of a report.
pub data Fit {
  khz_off: Size,
  reach: Reach,
  likeness: Likeness,
  timing: Timing?,
  // It's none unless the time is a range.
  absence: Absence? = none,
  aim: Aim?,
  // The staff have named their own station, and this isn't it.
  is_another_station: Bool = false,
}

// Points are taken from a perfect score, for each detail that doesn't quite fit.
const perfect_score = 100
const most_for_frequency = 20
const most_for_absence = 10
const for_similar_language = 10
const for_other_language = 50
const for_another_station = 15

// A beam that's a right angle away or more gives the listener little of its power. An all-round
// aerial gives less than a beam that points at them, and more than one that points away.
const most_for_beam = 15
const right_angle = 90
const for_all_round_aerial = 6

// Being off the air costs more than the worst frequency and the worst beam together. With a range
// it also costs the most for absence, so it's still below one that was on for a single minute.
const least_for_off_air = most_for_frequency + most_for_beam + 1
const missed_minutes_per_point = 15

// The wrong day costs more than the widest near miss.
const for_wrong_day = 45

pub fn Fit.is_off_air(self) -> Bool { @timing is some(compared) and compared is not :on_air }

pub fn Fit.is_partly_on(self) -> Bool {
  @timing is some(:on_air) and @absence is some(absence) and absence.minutes > 0
}

pub fn Fit.frequency_penalty(self) -> Int {
  if @khz_off == 0 { return 0 }
  if @khz_off >= @reach { return most_for_frequency }
  (most_for_frequency * @khz_off).ceil_div(@reach)
}

pub fn Fit.language_penalty(self) -> Int {
  match @likeness {
    :same => 0
    :similar => for_similar_language
    :other => for_other_language
  }
}

pub fn Fit.time_penalty(self) -> Int {
  match @timing {
    none | some(:on_air) => 0
    some(:starts_in(gap)) | some(:ended_ago(gap)) =>
      least_for_off_air + gap / missed_minutes_per_point
    some(:other_day) => for_wrong_day
  }
}

pub fn Fit.absence_penalty(self) -> Int {
  claim if @absence is some(off) {
    (result - 1) * off.out_of < 10 * off.minutes <= result * off.out_of and 0 <= result <= 10
  } else {
    result == 0
  }

  absence = @absence else return 0
  (most_for_absence * absence.minutes).ceil_div(absence.out_of)
}

pub fn Fit.beam_penalty(self) -> Int {
  match @aim {
    none => 0
    some(:off_by(angle)) => most_for_beam * min(angle, right_angle) / right_angle
    some(:all_round) => for_all_round_aerial
  }
}

pub fn Fit.station_penalty(self) -> Int {
  if @is_another_station { for_another_station } else { 0 }
}

pub fn Fit.score(self) -> Int {
  perfect_score
    - @frequency_penalty()
    - @language_penalty()
    - @time_penalty()
    - @absence_penalty()
    - @beam_penalty()
    - @station_penalty()
}

// Between equal scores, the closer frequency is first.
pub spec fn Fit.beats(self, other: Fit) -> Bool {
  @score() > other.score() or (@score() == other.score() and @khz_off < other.khz_off)
}

pub spec fn ties(a: Fit, b: Fit) -> Bool { a.score() == b.score() and a.khz_off == b.khz_off }

// **Closeness.** With all else the same, a nearer frequency or a truer beam never ranks lower, and
// a nearer frequency always ranks higher.
pub proof fn closer_is_never_worse(near: Fit, far: Fit) {
  require near.reach == far.reach, near.likeness == far.likeness, near.timing == far.timing
  require near.absence == far.absence, near.is_another_station == far.is_another_station
  require near.khz_off <= far.khz_off
  require near.aim == far.aim
    or (near.aim is some(:off_by(a)) and far.aim is some(:off_by(b)) and a <= b)

  claim not far.beats(near)
  claim if near.khz_off < far.khz_off { near.beats(far) }
}
