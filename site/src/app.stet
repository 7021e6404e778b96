// The page.
import ./game
import ./stage { Stage }

view Page() {
  <main>
    <Stage/>
    if game.gpu_state == :missing {
      <p role="alert">"This page needs a browser that has WebGPU."</p>
    }
  </main>
}
