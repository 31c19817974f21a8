// The outing that's being watched, if there is one, and how far it has played.
import ./beaches { Beach }
import ./design { Design }
import ./logbook { Logbook }
import ./progress
import ./outing { Outing, frame_number }
import ./ride { sightings_a_second }
import ./rival { Rival }
import ./tries { Tries, Try }

const slow_motion_rate = 0.25

pub var outing: Outing? = none

// It's chosen at the launch and by `compare`, so that no other tab can change it in mid-ride.
pub var rival: Rival? = none

// A friend's board is one that came in a link.
pub var is_friends_board = false

pub var playhead = 0.0
pub var is_playing = false
pub var is_slow = false
pub var shows_forces = true

// The furthest frame that has been reached.
pub var seen = 0

pub var logbook_at_launch = Logbook()
var tries_at_launch = Tries()

pub live is_settled = @seen >= (@outing?.settling_frame() else 0)

// A ride is saved at its launch, so that leaving can't lose it, but isn't shown until it's settled.
pub live logbook = if @is_settled { progress.logbook } else { @logbook_at_launch }

pub live tries = if @is_settled or @is_friends_board {
  progress.tries
} else {
  @tries_at_launch.pinned_like(progress.tries)
}

pub live frame = frame_number(@playhead)

live last_frame = @outing?.last_frame() else 0

// Plays the ride of the player's own board, and records it.
pub fn launch(beach: Beach, design: Design) {
  start(beach, design, is_friends_board: false)
  if @outing is some(launched) { progress.record(launched) }
}

// Plays the ride of a friend's board, which is never recorded.
pub fn watch_friends_board(beach: Beach, design: Design) {
  start(beach, design, is_friends_board: true)
}

fn start(beach: Beach, design: Design, is_friends_board: Bool) {
  @outing = Outing(beach, design)
  @is_friends_board = is_friends_board
  @logbook_at_launch = progress.logbook
  @tries_at_launch = progress.tries
  @playhead = 0.0
  @seen = 0
  @is_playing = true
  choose_rival()
}

fn choose_rival() {
  watched = @outing else return
  @rival = @tries.rival(watched.design).map(row => Rival(watched.beach, row))
}

// Pins a try, or unpins it.
pub fn compare(row: Try) {
  if @tries.pinned == row.number { progress.unpin() } else { progress.pin(row) }
  choose_rival()
}

// Puts the board that's at sea in at another beach.
pub fn move_to_beach(beach: Beach) {
  design = @outing?.design else return
  if @is_friends_board { watch_friends_board(beach, design) } else { launch(beach, design) }
}

pub fn leave() {
  @outing = none
  @rival = none
  @is_playing = false
}

// Playing from the end starts again.
pub fn play_or_pause() {
  if @frame == @last_frame { @playhead = 0.0 }
  @is_playing = not @is_playing
}

pub fn toggle_slow() { @is_slow = not @is_slow }

pub fn toggle_forces() { @shows_forces = not @shows_forces }

pub fn seek(number: Int) {
  @is_playing = false
  move_to(F64(number))
}

fn move_to(place: F64) {
  @playhead = place.clamp(0.0, F64(@last_frame))
  @seen = max(@seen, @frame)
  if @frame == @last_frame { @is_playing = false }
}

task play {
  run while @is_playing

  var last_time = await Window.next_frame()
  loop {
    now = await Window.next_frame()

    // A hidden tab gets no frames, so a long gap counts as a short one.
    seconds = min(now - last_time, 250.0) / 1000.0
    last_time = now
    rate = if @is_slow { slow_motion_rate } else { 1.0 }
    move_to(@playhead + seconds * rate * F64(sightings_a_second))
  }
}
