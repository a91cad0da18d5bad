// Which transmissions a reception report may describe, and which of them is likeliest.
import ./airtime { Span }
import ./beam { Aim, Point }
import ./language { Guess, Likeness }
import ./schedule { Transmission }
import ./timing { Timing }
import ./tuning { Reach, Tuning }

// A detail that the listener didn't give rules nothing out, and costs no points.
pub data Report {
  tuning: Tuning? = none,
  guess: Guess? = none,
  // In universal time. There are two spans if the clocks changed that night.
  heard: List<Span> = [],
  listener: Point? = none,
}

// How one transmission compares with each detail of a report.
pub data Fit { khz_off: Size, reach: Reach, likeness: Likeness, timing: Timing?, aim: Aim? }

// `index` is its place in the list that was ranked.
pub data Candidate { index: Size, fit: Fit }

// Points are taken from a perfect score, for each detail that doesn't quite fit.
const perfect_score = 100
const most_for_frequency = 20
const most_for_beam = 15

// Being off the air costs more than the worst frequency and the worst beam together.
const least_for_off_air = most_for_frequency + most_for_beam + 1

pub fn Fit.is_off_air(self) -> Bool { @timing is some(compared) and compared is not :on_air }

pub fn Fit.frequency_penalty(self) -> Int {
  if @khz_off == 0 { return 0 }
  if @khz_off >= @reach { return most_for_frequency }
  (most_for_frequency * @khz_off).ceil_div(@reach)
}

pub fn Fit.language_penalty(self) -> Int {
  match @likeness {
    :same => 0
    :similar => 10
    :other => 50
  }
}

pub fn Fit.time_penalty(self) -> Int {
  match @timing {
    none | some(:on_air) => 0
    some(:starts_in(gap)) | some(:ended_ago(gap)) => least_for_off_air + gap / 15
    some(:other_day) => least_for_off_air + 9
  }
}

// A beam that's a right angle away or more gives the listener little of its power. An all-round
// aerial gives less than a beam that points at them, and more than one that points away.
pub fn Fit.beam_penalty(self) -> Int {
  match @aim {
    none => 0
    some(:off_by(angle)) => most_for_beam * min(angle, 90) / 90
    some(:all_round) => 6
  }
}

pub fn Fit.score(self) -> Int {
  perfect_score - @frequency_penalty() - @language_penalty() - @time_penalty() - @beam_penalty()
}

// Returns none if the report rules the transmission out.
fn Report.fit(self, transmission: Transmission) -> Fit? {
  (khz_off, reach) = if @tuning is some(tuning) {
    (tuning.distance(transmission.khz), tuning.reach)
  } else {
    (0, 0)
  }

  if khz_off > reach { return none }
  likeness = if @guess is some(guess) { guess.likeness(transmission.language_keys) } else { :same }
  var compared: Timing? = none
  if not @heard.is_empty() { compared = try timing.compare(transmission.airtime, @heard) }

  // Listeners mistake languages, so one that was on at the right frequency and time stays in.
  if likeness is :other and (@tuning is none or compared != some(:on_air)) { return none }
  aim = @listener.map(listener => transmission.beam.aim(transmission.location, listener))
  Fit { khz_off, reach, likeness, timing: compared, aim }
}

// Between equal scores, the closer frequency is first.
fn Fit.beats(self, other: Fit) -> Bool {
  @score() > other.score() or (@score() == other.score() and @khz_off < other.khz_off)
}

// The likeliest is first, and those that tie keep their order.
pub fn rank(report: Report, transmissions: [Transmission]) -> List<Candidate> {
  var candidates = List<Candidate>()
  for index, transmission in transmissions {
    if report.fit(transmission) is some(fit) { candidates.push(Candidate { index, fit }) }
  }

  candidates.sort_with((a, b) => a.fit.beats(b.fit))
  candidates
}
