// What a service needs, and of which parts.
import ./need { Need }

// The parts are in the order that the need first names them, and it knows them by position.
pub data Setup { need: Need, parts: List<Text> }
