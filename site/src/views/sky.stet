// The weather behind the greenhouse, in a picture that's 1000 wide and 300 high.
import math { pi }
import ../clock { Minute }
import ../control/outdoors { Outdoors }
import ../world/weather

pub view Sky(minute: Minute, outdoors: Outdoors) {
  live time = minute % clock.day

  // This is negative at night.
  live hours_into_day = F64(min(@time - weather.sunrise, weather.sunset - @time)) / 60.0
  live brightness = ((@hours_into_day + 0.7) / 2.2).clamp(0.0, 1.0)
  live cloud = F64(outdoors.cloud) / 100.0

  <defs>
    <linearGradient id="day-sky" x2="0" y2="1">
      <stop stop-color="#5aa7dd"/><stop offset="1" stop-color="#d9eef2"/>
    </linearGradient>
    <linearGradient id="twilight" x2="0" y2="1">
      <stop stop-color="#6b5a9c" stop-opacity="0.3"/><stop offset="0.9" stop-color="#ffab6b"/>
    </linearGradient>
  </defs>
  <rect width="1000" height="300" fill="#14213d"/>
  <g fill="white" opacity={1.0 - @cloud}>
    for i in 0..40 {
      <circle cx={i * 263 % 1000} cy={i * i * 37 % 120} r={0.6 + F64(i % 3) * 0.3}/>
    }
  </g>
  <g opacity={@brightness}>
    <rect width="1000" height="300" fill="url(#day-sky)"/>
    <rect width="1000" height="300" fill="#8e9ba6" opacity={0.85 * @cloud * @cloud}/>
  </g>
  <rect
    width="1000"
    height="300"
    fill="url(#twilight)"
    opacity={max(0.0, 0.85 - 0.6 * @hours_into_day.abs())}
  />
  if weather.daylight_gone(minute) is some(gone) {
    <g
      transform="translate({20.0 + 960.0 * gone} {310.0 - 272.0 * (pi * gone).sin().pow(0.25)})"
      fill="#ffe38a"
      opacity={1.0 - 0.9 * @cloud * @cloud}
    >
      <circle r="30" opacity="0.3"/><circle r="19"/>
    </g>
  }
  for i in 0..7 {
    <path
      d="M0 0a14 14 0 0 1 8-26a22 22 0 0 1 41-8a17 17 0 0 1 27 11a12 12 0 0 1 2 23z"
      transform="translate({(i * 487 + minute / 2) % 1140 - 100} {46 + i * 17 % 34})"
      fill="white"
      opacity={(@cloud * 7.0 - F64(i)).clamp(0.0, 1.0) * (0.12 + 0.7 * @brightness)}
    />
  }
  if weather.is_raining(outdoors) {
    for i in 0..50 {
      <path class="rain" d="M{i * 21} {-(i * i * 7 % 40)}l-40 330"/>
    }
  }
  if outdoors.is_high_wind() {
    for i in 0..5 {
      <path class="gust" d="M{-(i * 137 % 300)} {22 + i * 20}q170-16 340 0t340 0t340 0t340 0"/>
    }
  }
  <path
    d="M0 235q140-50 300-12t330-8t370 4v81H0z"
    fill="hsl(140 22% {17.0 + 55.0 * @brightness}%)"
  />
  <rect y="276" width="1000" height="24" fill="hsl(105 30% {14.0 + 26.0 * @brightness}%)"/>
}
