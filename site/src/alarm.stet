// Words about a coming fall that never leave the window, since a key can end the season from
// anywhere.
import icons { Icon }
import ./bulletin
import ./session

pub view Alarm() {
  if bulletin.toll(session.shown) is some(toll) {
    <div class="track">
      <p id="alarm"><Icon name={icons.triangle_alert}/>"{toll} this season"</p>
    </div>
  }
}
