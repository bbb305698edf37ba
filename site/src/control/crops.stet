// The four bays, from west to east, and the air that each crop likes.
import ../units { Tenths }

pub table Crop | label: Str  | coolest: Tenths | warmest: Tenths | driest: Tenths {
  seedlings    | "Seedlings" | 18.0            | 26.0            | 60.0
  tomatoes     | "Tomatoes"  | 16.0            | 27.0            | 50.0
  cucumbers    | "Cucumbers" | 18.0            | 28.0            | 65.0
  lettuce      | "Lettuce"   | 10.0            | 23.0            | 50.0
}
