// The page.
import browser
import ./game

view Page() {
  <main>
    <canvas
      role="img"
      aria-label="A moor, seen from above."
      on.mount={game.show_on(element)}
    ></canvas>
    if game.gpu_state == :missing {
      <p role="alert">"This page needs a browser that has WebGPU."</p>
    }
  </main>
}
