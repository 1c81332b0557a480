pub fn with_heat(heat: Size) -> Fire { Fire { heat } }
