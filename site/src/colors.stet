// The hue that stands for a chain everywhere. Steps of the golden angle keep neighbors far apart.
pub fn chain_hue(position: Int) -> Int { (190 + position * 137) % 360 }
