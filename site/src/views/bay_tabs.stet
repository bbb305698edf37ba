// A tab under each bay, with what the controller believes about it, and the truth.
import widgets/tabs
import ../alarms/alarm { Trouble }
import ../control/crops { Crop }
import ../control/dew { Risk }
import ../control/equipment { Device }
import ../desk/desk
import ../units { tenths }
import ../world/bay { Bay }
import ./alarm_board { Bell }

pub view BayTabs() {
  <tabs.Tabs
    id="bays"
    class="bay-tabs"
    aria-label="Bays"
    items={Crop.all}
    selected={desk.crop}
    on.select={desk.choose(value)}
  >
    view label(crop) { <Summary bay={desk.house.bay(crop)}/> }
  </tabs.Tabs>
}

view Summary(bay: Bay) {
  live climate = bay.truth.climate

  <span class="summary tab-{bay.crop().name}">
    <b>{bay.crop().label}</b>
    <span class="belief">"{bay.belief().temperature} °C · {bay.belief().humidity}%"</span>
    <small class="actual">
      "truly {tenths(@climate.temperature)} °C · {tenths(@climate.humidity())}%"
    </small>
    <span class="badges">
      for trouble in Trouble.all {
        if desk.board.alarm(bay.crop(), trouble) is some(standing) {
          <span class="badge danger tab-alarm">
            <Bell is_ringing={standing.is_ringing()}/>{trouble.label}
          </span>
        }
      }
      <RiskBadge risk={bay.decision.situation.dew.risk}/>
      if bay.decision.vote.left_out is some(sensor) {
        <span class="badge warning">"{sensor.letter()} out"</span>
      }
      if Device.all.any(device => bay.override_of(device) is not none) {
        <span class="badge hue-1">"Override"</span>
      }
      if bay.is_jammed() { <span class="badge danger">"Jam"</span> }
    </span>
  </span>
}

pub view RiskBadge(risk: Risk) {
  match risk {
    :dry => <span class="badge success">"No dew"</span>
    :damp => <span class="badge warning">"Dew near"</span>
    :flagged => <span class="badge danger">"Condensation"</span>
  }
}
