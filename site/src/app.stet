import ./game/days { Day }
import ./game/solutions { solution }
import ./rules/replay { Replay }
import ./scene/scene { Scene }

view Page() {
  live level = Day.sunday.level()
  live replay = Replay(@level, solution(:sunday))

  <main class="dark">
    <Scene level={@level} replay={@replay} clock={42.0} cast={[0, 1, 2, 3, 4, 5]} you={5}/>
  </main>
}
