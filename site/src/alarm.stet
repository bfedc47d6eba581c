// Words about a coming fall that never leave the window, since a key can end the season from
// anywhere. All that keeps clear of them is here and in alarm.css, and does so in one of two ways:
//
// - The browser's scrolling to the focus, and the placing of a tooltip, take a length beforehand.
//   They're given a fixed room: `--alarm-room` in alarm.css, and `room_pixels` here.
// - The rest measures `alarms`, so it follows any change to their size.
import icons { Icon }
import page { Rect }
import widgets/floating { Placement }
import widgets/tooltips { Tooltips }
import ./playback
import ./warnings

// The box round the alarm and the notice, which is only found while one of them shows.
const alarms = "#alarms:has(p)"

// This is `--alarm-room` with text of 16 pixels, so change them together.
const room_pixels = 40

const focus_ring = 4.0

live toll = warnings.toll(playback.shown)
live notice = warnings.notice(playback.shown)

pub view Alarm() {
  <div class="track">
    <div id="alarms">
      if @toll is some(toll) {
        <p id="alarm" on.mount={uncover_focus()}>
          <Icon name={icons.triangle_alert}/>"{toll} this season"
        </p>
      }
      if @notice is some(notice) {
        <p id="notice" role="alert" on.mount={uncover_focus()}>
          <Icon name={icons.church}/>{notice}
        </p>
      }
    </div>
  </div>
}

// Tooltips are drawn over everything, so they keep out of the alarm's room. With large text that
// isn't always enough, and then the tooltip goes unseen.
pub view TipsClearOfAlarm() {
  var tip_box: Rect? = none
  var alarm_box: Rect? = none

  live room = if @notice is none { room_pixels } else { 2 * room_pixels }
  live is_in_the_way = @tip_box is some(tip) and @alarm_box?.overlaps(tip) == true

  task watch_tips {
    await page.watch_rect("[role=tooltip]", box => @tip_box = box)
  }

  task watch_alarm {
    run while @tip_box is not none

    await page.watch_rect(alarms, box => @alarm_box = box)
  }

  <Tooltips
    placement={Placement { align: :center, window_padding: @room }}
    popup_class={if @is_in_the_way { "tip-in-the-way" } else { none }}
  />
}

fn uncover_focus() {
  (some(alarm), some(focus)) =
    (page.rect(alarms), page.rect(":is(.toolbar, aside) :focus")) else return
  if alarm.overlaps(focus) { scroll_clear(focus.y, focus.y + focus.height) }
}

// Scrolls the page just enough that what's between these heights is in the window, and below any
// alarm.
pub fn scroll_clear(top: F64, bottom: F64) {
  body = page.rect("body") else panic("a page has a body")
  ceiling = page.rect(alarms).map(alarm => alarm.y + alarm.height + focus_ring) else 0.0
  shift = if top < ceiling {
    (top - ceiling).floor()
  } else {
    max(bottom - F64(Window.size().1), 0.0).ceil()
  }

  if shift != 0.0 {
    Window.scroll("html", 0, (shift - body.y).to_int() else panic("a page is finite"))
  }
}
