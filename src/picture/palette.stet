// The colors of whatever is drawn around the light, and over it.
import ../light { Color }

pub const paper = Color { red: 24, green: 24, blue: 30 }
pub const frame = Color { red: 130, green: 130, blue: 145 }
pub const ink = Color { red: 235, green: 235, blue: 240 }
pub const alarm = Color { red: 215, green: 30, blue: 45 }
