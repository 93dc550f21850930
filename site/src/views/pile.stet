import ../rules/train { Train }
import ../rules/wheel { Beat }
import ./paint { paint_of }

// One beat, as each wheel's height piled on the last. Its parent sets --steps, which is how many
// steps of the scale would fill it.
pub view Pile(train: Train, beat: Beat) {
  <span class="pile">
    for index, wheel in train.wheels key index {
      <i class={paint_of(index).class} style.--height={wheel.height_at(beat)}></i>
    }
  </span>
}
