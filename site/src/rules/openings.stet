// Well-known openings to fit.
import ./notation
import ./phrase { Phrase }
import ./scale { Scale }

pub table Opening | label: Str      | scale: Scale | notes: Str {
  ode_to_joy      | "Ode to Joy"    | :major       | "E E F G G F E D C C D E E D D"
  mountain_king   | "Mountain King" | :minor       | "A3 B C D E C E A G E C E G G"
  frere_jacques   | "Frère Jacques" | :major       | "C D E C C D E C E F G . E F G"
  morning_mood    | "Morning Mood"  | :pentatonic  | "G E D C D E G E D C D E G E G A E A"
  big_ben         | "Big Ben"       | :major       | "E C D G3 G D4 E C E D C G3 G D4 E C"
  sakura          | "Sakura"        | :hirajoshi   | "A4 A B B A A B B A B C B A B F F"
}

pub fn Opening.phrase(self) -> Phrase {
  notation.read(@notes, @scale) catch _ { panic("every opening is written in its own scale") }
}

expect Opening.all.map(it => it.phrase().length()) == [15, 14, 15, 18, 16, 16]
