// The state of the interface, and what the user can do to it. It knows nothing about the screen.
import ./schedule { Transmission }

// The state is copied for every key, so its long lists are Frozen.
pub type App { pub readonly transmissions: Frozen<List<Transmission>>, pub selected: Size = 0 }

pub fn App.new(take transmissions: List<Transmission>) -> App {
  transmissions.sort_by(transmission => (transmission.khz, transmission.airtime.start))
  App { transmissions: Frozen.of(transmissions) }
}
