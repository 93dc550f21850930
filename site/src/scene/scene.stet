// The picture of the train on its mountain. It's wider than any window, and is cropped to fit.
import ../workshop
import ./engine { Engine }
import ./landscape { Mountains, Slope }
import ./linkage
import ./wagons { Levers, Wagon }

const engine_length = 262.0

pub view Scene() {
  live wheels = workshop.song.train.wheels
  live centering = (F64(@wheels.size) * linkage.wagon_length - engine_length) / 2.0

  <svg
    class="scene"
    viewBox="-1200 0 2400 440"
    preserveAspectRatio="xMidYMid slice"
    role="img"
    aria-label="A cog train, whose wheels lift a lever that moves its whistle"
  >
    <Mountains/>
    <g transform="translate(0 388) rotate(-4.5)">
      <Slope/>
      <g transform="translate({@centering} 0)">
        <Engine/>
        for index, wheel in @wheels key index {
          <Wagon index={index} count={@wheels.size} wheel={wheel}/>
        }
        <Levers/>
      </g>
    </g>
  </svg>
}
