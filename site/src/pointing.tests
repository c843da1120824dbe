// Presses and drags for the page's tests, which are written alike for a mouse and a finger.
import test_tabs { BrowserTab, css }

// A place in an element, in pixels from its top left.
pub data Spot { target: Text, x: F64, y: F64 }

// A beat is 38 pixels wide. Beats count from 1 here, as they do for her.
fn middle_of(beat: Int) -> F64 { 38.0 * F64(beat) - 19.0 }

pub fn on_ruler(beat: Int) -> Spot { Spot { target: css(".ruler"), x: middle_of(beat), y: 10.0 } }

// The middle of the dot where a ball lands on this beat, or of the lowest in a stack.
pub fn on_dot(beat: Int) -> Spot { Spot { target: css("#arcs"), x: middle_of(beat), y: 106.0 } }

// The slider is 96 pixels wide.
pub fn on_tempo(x: F64) -> Spot { Spot { target: "Pattern's tempo", x, y: 12.0 } }

pub type Pointer = mouse | finger

pub const mouse = Pointer.mouse
pub const finger = Pointer.finger

// Presses on the first spot and moves through the rest, without letting go.
pub fn Pointer.hold(self, tab: BrowserTab, path: [Spot]) {
  start = path[0]
  match self {
    :mouse => {
      @move_to(tab, start)
      tab.pointer_down()
    }
    :finger => tab.finger_down(start.target, start.x, start.y)
  }

  for spot in path[1..] { @move_to(tab, spot) }
}

pub fn Pointer.move_to(self, tab: BrowserTab, spot: Spot) {
  match self {
    :mouse => tab.point_at(spot.target, spot.x, spot.y)
    :finger => tab.finger_move(spot.target, spot.x, spot.y)
  }
}

pub fn Pointer.let_go(self, tab: BrowserTab) {
  match self {
    :mouse => tab.pointer_up()
    :finger => tab.finger_up()
  }
}

pub fn Pointer.drag(self, tab: BrowserTab, path: [Spot]) {
  @hold(tab, path)
  @let_go(tab)
}

pub fn Pointer.press(self, tab: BrowserTab, spot: Spot) { @drag(tab, [spot]) }
