// One plant, standing at the origin, with any dew and mold that it really has.
import ../control/crops { Crop }

// Each leaf is (height, angle, size).
table leaves(crop: Crop) -> List<(Int, Int, F64)> {
  :seedlings => [(26, -30, 0.6), (26, -150, 0.6), (27, -85, 0.4)]
  :tomatoes  => [(14, -20, 0.9), (24, -165, 0.9), (38, -25, 0.85), (48, -155, 0.8), (60, -45, 0.7), (62, -130, 0.6)]
  :cucumbers => [(18, -160, 1.05), (32, -15, 1.05), (48, -165, 1.0), (60, -35, 0.9)]
  :lettuce   => [(2, -25, 1.0), (2, -155, 1.0), (2, -58, 1.2), (2, -122, 1.2), (2, -90, 1.3)]
}

pub view Plant(crop: Crop, is_wet: Bool, is_moldy: Bool) {
  match crop {
    :seedlings => {
      <path class="stem" d="M0 0v-27"/>
      <path class="pot" d="M-10-15h20l-3 15h-14z"/>
    }
    :tomatoes | :cucumbers => <path class="stem" d="M0 0q4-16 0-32t0-32"/>
    :lettuce => {}
  }
  for i, (height, angle, size) in leaves(crop) key i {
    <g transform="translate(0 {-height}) rotate({angle}) scale({size})">
      <path class="leaf {crop.name}" d="M0 0q11-15 24 0q-13 15-24 0z"/>
      if is_moldy { <ellipse class="mold" cx="10" rx="6" ry="4"/> }
      if is_wet { <circle class="dew" cx="17" r="2.8"/> }
    </g>
  }
  if crop == :tomatoes { <path class="tomato" d="M8-27h0M-8-37h0M-7-13h0"/> }
  if crop == :cucumbers { <path class="cucumber" d="M8-24q3 7 1 15M-8-42q-3 5-2 11"/> }
}
