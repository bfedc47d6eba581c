// Words about a coming fall that never leave the window, since a key can end the season from
// anywhere.
import icons { Icon }
import page { Rect }
import widgets/floating { Placement }
import ./bulletin
import ./playback

const focus_ring = 4.0

live toll = bulletin.toll(playback.shown)
live notice = bulletin.notice(playback.shown)

// Tooltips are drawn over everything, so they keep out of the top of the window.
pub live tip_placement = Placement {
  align: :center,
  window_padding: if @notice is none { 40 } else { 80 },
}

// With large text that isn't always enough, and then the tooltip has to go unseen.
var tip_box: Rect? = none
var alarm_box: Rect? = none

pub live is_tip_in_the_way = @tip_box is some(tip) and @alarm_box?.overlaps(tip) == true

task watch_tips {
  await page.watch_rect("[role=tooltip]", box => @tip_box = box)
}

task watch_alarm {
  run while @tip_box is not none

  await page.watch_rect("#alarms:has(p)", box => @alarm_box = box)
}

pub view Alarm() {
  <div class="track">
    <div id="alarms">
      if @toll is some(toll) {
        <p id="alarm" on.mount={uncover_focus()}>
          <Icon name={icons.triangle_alert}/>"{toll} this season"
        </p>
      }
      if @notice is some(notice) {
        <p id="notice" role="alert" on.mount={uncover_focus()}>
          <Icon name={icons.church}/>{notice}
        </p>
      }
    </div>
  </div>
}

fn uncover_focus() {
  (some(alarm), some(focus)) =
    (page.rect("#alarms:has(p)"), page.rect(":is(.toolbar, aside) :focus")) else return
  if alarm.overlaps(focus) { scroll_clear(focus.y, focus.y + focus.height) }
}

// Scrolls the page just enough that what's between these heights is in the window, and below any
// alarm.
pub fn scroll_clear(top: F64, bottom: F64) {
  body = page.rect("body") else panic("a page has a body")
  ceiling = page.rect("#alarms:has(p)").map(alarm => alarm.y + alarm.height + focus_ring) else 0.0
  shift = if top < ceiling {
    (top - ceiling).floor()
  } else {
    max(bottom - F64(Window.size().1), 0.0).ceil()
  }

  if shift != 0.0 {
    Window.scroll("html", 0, (shift - body.y).to_int() else panic("a page is finite"))
  }
}
