// A wheel has the color of its place on the train, wherever it's drawn.

pub table Paint | label: Str | class: Literal {
  red           | "Red"      | "paint-red"
  gold          | "Gold"     | "paint-gold"
  green         | "Green"    | "paint-green"
  blue          | "Blue"     | "paint-blue"
}

pub fn paint_of(index: Int) -> Paint { Paint.all[index] }
