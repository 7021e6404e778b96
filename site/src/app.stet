// The page.
import widgets/toasts
import ./advice { Advice }
import ./game
import ./keys
import ./reckoning { Reckoning }
import ./scoreboard { Scoreboard }
import ./stage { Stage }

view Page() {
  <main class="dark" on.keydown={keys.press(event)}>
    <Stage/>
    if game.gpu_state == :missing {
      <p class="advice" role="alert">"This page needs a browser that has WebGPU."</p>
    } else {
      <Advice/>
    }
    <Scoreboard/>
    if game.is_counting { <Reckoning/> }
    <toasts.ToastList/>
  </main>
}
