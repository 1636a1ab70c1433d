// What a watcher was asked to do.
import zone
import ./evidence { Patience }
import ./process { Identity }

pub data Settings {
  interval: Duration,
  patience: Patience,
  under: Identity?,
  is_dry_run: Bool,
  zone: zone.Zone,
  lowers_sessions: Bool = false,
}
