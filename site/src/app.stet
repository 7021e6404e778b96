// The page.
import ./advice { Advice }
import ./game
import ./scoreboard { Scoreboard }
import ./stage { Stage }

view Page() {
  <main class="dark">
    <Stage/>
    if game.gpu_state == :missing {
      <p class="advice" role="alert">"This page needs a browser that has WebGPU."</p>
    } else {
      <Advice/>
    }
    <Scoreboard/>
  </main>
}
