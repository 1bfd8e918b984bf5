// The colors that the canvases paint with. They're chosen to go with those in style.css.

pub const night = "#10132b"
pub const cloth = "#232850"
pub const hole = "#f0f0f0"
pub const land = "#2b3560"
pub const ink = "#f3efe6"
pub const soft_ink = "#a9afd3"
pub const gold = "#f4c86a"
pub const rain = "#6f9be8"
pub const warmth = "#ffab87"
pub const barred = "#ff6b6b"
pub const petal = "#fff8f0"
pub const pollen = "#e9a82f"

const town_hues = [200, 338, 150, 22, 268, 48, 178, 305, 92, 228, 2, 122]

pub fn town_hue(town: Size) -> Int { town_hues[town % town_hues.size] }

pub fn of_town(town: Size, lightness: Int = 66) -> Text { "hsl({town_hue(town)} 64% {lightness}%)" }
