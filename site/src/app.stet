// The page.
import widgets/dialog
import widgets/toasts
import ./advice { Advice }
import ./game
import ./gpu_search
import ./keys
import ./pause
import ./reckoning { Reckoning }
import ./scoreboard { Scoreboard }
import ./stage { Stage }

// Nothing on the page starts a new day unless the player has been asked, and has agreed.
claim before game.start_next_day() { dialog.confirm returned true }

view Page() {
  <main class="dark" on.keydown={keys.press(event)}>
    <Stage/>
    if gpu_search.state == :missing {
      <p class="advice" role="alert">"This page needs a browser that has WebGPU."</p>
    } else {
      <Advice/>
    }
    <Scoreboard/>
    if pause.opening is some(opening) { <Reckoning opening={opening}/> }
    // A press doesn't move the focus, or a double tap could leave it on the wrong answer.
    <div on.mousedown={event.prevent_default()}><dialog.ConfirmDialog/></div>
    <toasts.ToastList/>
  </main>
}
