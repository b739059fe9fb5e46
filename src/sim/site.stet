// The simulated canal with its controllers, as the simulator's connections share it.
import /share/layout { Layout }
import /share/wire { Command, Name, Report }
import ./canal { Canal, Mishap }
import ./controller { Controller }

pub type Speed = Int where 1 <= it <= 10_000

pub shared port World = Site { obey, hang_up, set_cut, is_cut, set_absent, mishap }

pub type Site {
  canal: Canal,
  controllers: List<Controller>,
  cut: List<Bool>,
  speed: Speed,
  advanced_to: MonotonicTime,
}

pub fn Site.new(staircase: Layout, speed: Speed) -> Site {
  Site {
    canal: Canal(staircase),
    controllers: List.filled_by(staircase.size(), chamber => Controller(chamber)),
    cut: List.filled(staircase.size(), false),
    speed,
    advanced_to: Clock.monotonic(),
  }
}

// The canal can take a step of any length, so it's only brought up to date when it's touched.
fn Site.catch_up(edit self) -> MonotonicTime {
  now = Clock.monotonic()
  @canal.advance((now - @advanced_to) * @speed)
  @advanced_to = now
  now
}

pub fn Site.obey(edit self, chamber: Int, command: Command) -> Report? {
  // An order's age is judged by the clock as it arrives.
  claim before Controller.obey(_, _, given, at) {
    given == command and any Clock.monotonic() returned time { time == at }
  }

  now = @catch_up()
  @controllers[chamber].obey(edit @canal, command, now)
}

// A controller without a server stops what it was doing, and forgets what it had reported.
pub fn Site.hang_up(edit self, chamber: Int) {
  claim @canal.is_stopped(chamber) and @controllers[chamber] == Controller(chamber)

  _ = @catch_up()
  @canal.stop(chamber)
  @controllers[chamber] = Controller(chamber)
}

// A controller whose line is cut drops its connection, and stays away until that's undone.
pub fn Site.set_cut(edit self, chamber: Int, is_cut: Bool) { @cut[chamber] = is_cut }

pub fn Site.is_cut(self, chamber: Int) -> Bool { @cut[chamber] }

pub fn Site.set_absent(edit self, name: Name, is_absent: Bool) {
  @canal.set_absent(name, is_absent)
}

pub fn Site.mishap(self) -> Mishap? { @canal.mishap }
