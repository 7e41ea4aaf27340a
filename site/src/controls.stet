// Which way the player is holding. A key and a button on the screen count alike.
import ./rules/body { Spin }

// `source` names the key or the finger.
data Hold { source: Text, spin: Spin }

var holds: List<Hold> = []

// If both ways are held, the later one wins.
pub live spin = @holds.last()?.spin else Spin.still

pub fn hold(source: Str, spin: Spin) {
  release(source)
  @holds.push(Hold { source, spin })
}

pub fn release(source: Str) {
  claim @holds == old @holds.filter(hold => hold.source != source)

  @holds.retain(hold => hold.source != source)
}

pub fn release_all() { @holds = [] }

// A key that's let go while another window has the focus is never reported.
task release_on_blur {
  loop {
    await Window.wait_for(["blur"])
    release_all()
  }
}
