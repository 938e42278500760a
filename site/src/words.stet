// What the page says about the game.
import ./riverbank { Crown }

pub fn colors(crown: Crown) -> Text { crown.map(sitter => sitter.color_name).join(", ") }
