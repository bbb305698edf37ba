// The greenhouse from the side, as it truly is.
import icons { Icon }
import ../control/crops { Crop }
import ../control/outdoors { Outdoors }
import ../control/voting { Sensor }
import ../desk/desk
import ../world/bay { Bay }
import ../world/climate { Levels }
import ./plants { Plant }
import ./sky { Sky }

const outline = "M0 280V128L120 80L240 128V280z"
const plants_in_a_bay = 5

pub view Scene() {
  <div class="scene">
    <Station outdoors={desk.house.outdoors}/>
    <svg
      class="picture"
      viewBox="0 0 1000 292"
      role="img"
      aria-label="The four bays of the greenhouse"
    >
      <Sky minute={desk.house.minute} outdoors={desk.house.outdoors}/>
      for crop in Crop.all {
        <g
          class="bay bay-{crop.name}"
          class.chosen={crop == desk.crop}
          transform="translate({20 + 240 * Int(crop)} 0)"
          role="presentation"
          on.click={desk.choose(crop)}
        >
          <BayPicture bay={desk.house.bay(crop)}/>
        </g>
      }
    </svg>
  </div>
}

view Station(outdoors: Outdoors) {
  <ul class="station" aria-label="Weather outside">
    <li><Icon name={icons.thermometer}/>"Outside {outdoors.temperature} °C"</li>
    <li><Icon name={icons.droplet}/>"Humidity {outdoors.humidity}%"</li>
    <li><Icon name={icons.sun}/>"Sun {outdoors.sun} W/m²"</li>
    <li class.high-wind={outdoors.is_high_wind()}>
      <Icon name={icons.wind}/>
      if outdoors.is_high_wind() {
        "High wind {outdoors.wind} km/h: vents latched"
      } else {
        "Wind {outdoors.wind} km/h"
      }
    </li>
  </ul>
}

view BayPicture(bay: Bay) {
  live climate = bay.truth.climate

  // The glass fogs as the air nears saturation.
  <path
    class="glass"
    d={outline}
    fill-opacity={0.16 + max(0.0, @climate.humidity() - 85.0) * 0.03}
  />
  <path class="panes" d="M60 104V280M120 80V280M180 104V280M0 128H240M0 204H240"/>
  <Equipment running={bay.running} is_jammed={bay.is_jammed()}/>
  <rect class="soil" x="12" y="258" width="216" height="10" rx="3"/>
  for i in 0..plants_in_a_bay {
    <g transform="translate({36 + 42 * i} 259)">
      <Plant
        crop={bay.crop()}
        is_wet={@climate.is_wet()}
        is_moldy={@climate.mold > F64(100 * i / plants_in_a_bay)}
      />
    </g>
  }
  for sensor in Sensor.all {
    <g
      class="sensor"
      class.out={bay.decision.vote.left_out == sensor}
      class.faulty={bay.health(sensor) != :sound}
      transform="translate({60 + 60 * Int(sensor)} 170)"
    >
      <rect x="-10" y="-10" width="20" height="20" rx="5"/>
      <text y="4.5">{sensor.letter()}</text>
    </g>
  }

  // The inner walls stop above the doorways that join the bays.
  <path
    class="frame"
    d="M0 {if bay.crop() == :seedlings { 280 } else { 215 }}V128L120 80M190 108L240 128V{if bay.crop() == :lettuce { 280 } else { 215 }}"
  />
  <path class="footing" d="M0 282H240"/>
  if bay.is_flagged() {
    <path class="flag" d="M120 94q9 12 9 17a9 9 0 0 1-18 0q0-5 9-17z"/>
  }
}

view Equipment(running: Levels, is_jammed: Bool) {
  <rect class="screen" x="5" y="131" width={F64(running.shade) * 2.3} height="7" rx="2"/>
  <rect class="shadow" x="5" y="138" width={F64(running.shade) * 2.3} height="140"/>
  if running.mist > 0 {
    <g class="mist" opacity={0.5 + F64(running.mist) / 200.0}>
      for i in 0..4 {
        <path d="M{30 + 60 * i} 144l-18 52m18-52l-6 58m6-58l6 58m-6-58l18 52"/>
      }
    </g>
  }
  <path class="pipe" d="M14 274H226"/>
  if running.heat > 0 {
    <g class="warmth" opacity={0.4 + F64(running.heat) * 0.006}>
      <path class="pipe" d="M14 274H226"/>
      for i in 0..4 {
        <path class="shimmer" d="M{57 + 42 * i} 256q-6-8 0-16t0-16t0-16"/>
      }
    </g>
  }
  <path
    class="vent"
    class.jammed={is_jammed}
    d="M120 80L190 108"
    transform="rotate({-(running.vents / 2)} 120 80)"
  />
}
